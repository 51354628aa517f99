// A plain model of the page, for runs of edits. It shares no code with the page: a clue is a list
// of words, a mention is an answer, a part has a tag that it keeps, and Undo is a stack.
import ./place { Direction }

pub table Answer | text: Str {
  bee            | "BEE"
  hive           | "HIVE"
  queen          | "QUEEN"
  nectar         | "NECTAR"
}

// Words that could be taken for a mention, or for part of one.
pub table Word | text: Str | typed: Str {
  opening      | "["       | "[[]"
  closing      | "]"       | "]"
  number       | "2"       | "2"
  marked       | "2"       | "[=2]"
  answer       | "hive"    | "hive"
  accented     | "é?"      | "é?"
  letter       | "s"       | "s"
}

pub type Tag = red | green | blue

pub type Token =
  | word(Word)
  | spelled(Answer)
  | mention(Answer)
  | part(Answer, Tag)
  | gap(Answer)
  | lost_part(Answer)
  | plural  // An "s" that's typed against a mention.

pub type Tokens = List<Token> where it.size <= 5
pub type SmallNumber = Int where 1 <= it <= 4

pub type Change =
  | delete
  | renumber(Tag, SmallNumber, Direction)
  | add_place(SmallNumber, Direction)
  | remove_place(Tag)
  | shift(is_up: Bool)
  | rewrite(Tokens)
  | type_more     // Adds a word to whatever the field shows, which reads the whole clue again.
  | type_lengths  // Ends the clue with the lengths that the page would print.
  | draw_from(Answer)
  | cut_first
  | spell_out_first
  | mark_first
  | toggle_unaided
  | toggle_short  // Switches Short references, whichever entry is open.

pub type Step = change(Answer, Change) | undo | redo

pub data Light { number: Int, direction: Direction, tag: Tag = :red }

fn Light.place(self) -> (Int, Direction) { (@number, @direction) }

// Typed lengths stay after the whole of `clue`, and print as the page's own would.
pub data Row {
  answer: Answer,
  lights: List<Light>,
  clue: List<Token>,
  has_typed_lengths: Bool = false,
  is_unaided: Bool = false,
}

pub fn Row.mentions(self) -> List<Answer> { @clue.filter_map(token => token.needed()) }

fn Token.needed(self) -> Answer? {
  if self is :mention(answer) | :part(answer, _) { some(answer) } else { none }
}

pub fn Row.find(self, tag: Tag) -> Int? { @lights.find_where(light => light.tag == tag) }

pub fn Row.index(self, tag: Tag) -> Int { @find(tag) else panic("it has been removed") }

pub fn Row.light(self, tag: Tag) -> Light { @lights[@index(tag)] }

fn all_places(rows: [Row]) -> List<(Int, Direction)> {
  rows.flat_map(row => row.lights.map(light => light.place()))
}

fn Row.replace(edit self, answer: Answer, by: [Token]) {
  for i in 1..@clue.size {
    if by.is_empty() and @clue[i - 1].needed() == answer and @clue[i] == :plural {
      @clue[i] = :word(:letter)
    }
  }

  @clue =
    @clue.flat_map(token => if token.needed() == answer { copy by } else { List.filled(1, token) })
}

pub data Model {
  rows: List<Row>,
  is_short: Bool = false,
  past: List<(List<Row>, Bool)> = [],
  future: List<(List<Row>, Bool)> = [],
}

// Every clue has this word, so none is empty, and typing one afresh always begins by changing it.
pub const last_word = Token.word(:accented)

pub fn Model.new() -> Model {
  Model {
    rows: [
      Row {
        answer: :bee,
        lights: [
          Light { number: 1, direction: :across },
          Light { number: 4, direction: :down, tag: :green },
          Light { number: 6, direction: :across, tag: :blue },
        ],
        clue: [last_word],
      },
      Row {
        answer: :hive,
        lights: [Light { number: 1, direction: :down }],
        clue: [:word(:opening), :mention(:bee), :word(:closing), last_word],
      },
      Row {
        answer: :queen,
        lights: [Light { number: 2, direction: :down }],
        clue: [
          :mention(:hive),
          :mention(:bee),
          :plural,
          :mention(:hive),
          :part(:bee, :green),
          last_word,
        ],
      },
      Row {
        answer: :nectar,
        lights: [Light { number: 4, direction: :across }],
        clue: [:gap(:hive), :mention(:queen), :gap(:bee), last_word],
      },
    ],
  }
}

pub fn Model.row(self, answer: Answer) -> Row {
  @rows.first_where(row => row.answer == answer) else panic("it has been deleted")
}

// Returns false, and does nothing, if the page doesn't offer this step.
pub fn Model.apply(edit self, step: Step) -> Bool {
  match step {
    :undo => {
      (rows, is_short) = @past.pop() else return false
      @future.push(@become(rows, is_short))
    }
    :redo => {
      (rows, is_short) = @future.pop() else return false
      @past.push(@become(rows, is_short))
    }
    :change(answer, change) => {
      rows = changed(@rows, answer, change) else return false
      is_short = if change == :toggle_short { not @is_short } else { @is_short }
      @past.push(@become(rows, is_short))
      @future.clear()
    }
  }

  true
}

// Returns what it was.
fn Model.become(edit self, take rows: List<Row>, is_short: Bool) -> (List<Row>, Bool) {
  (replace(edit @rows, rows), replace(edit @is_short, is_short))
}

fn changed(take rows: List<Row>, answer: Answer, change: Change) -> List<Row>? {
  at = try rows.find_where(it => it.answer == answer)
  was = copy rows[at]
  match change {
    :delete => {
      _ = rows.remove(at)
      for edit row in rows { row.replace(answer, [:gap(answer)]) }
    }
    :renumber(tag, number, direction) => {
      index = try was.find(tag)
      left = was.lights[index]
      if left.place() == (number, direction) { return none }
      for edit row in rows {
        for edit light in row.lights {
          if light.place() == (number, direction) { light = Light { ..left, tag: light.tag } }
        }
      }

      rows[at].lights[index] = Light { number, direction, tag }
    }
    :add_place(number, direction) => {
      if all_places(rows).has((number, direction)) { return none }
      tag = try Tag.all.first_where(it => was.find(it) is none)
      rows[at].lights.push(Light { number, direction, tag })
    }
    :remove_place(tag) => {
      if was.lights.size == 1 { return none }
      _ = rows[at].lights.remove(try was.find(tag))
      for edit row in rows {
        for edit token in row.clue {
          if token == :part(answer, tag) { token = :lost_part(answer) }
          if token.needed() == answer and was.lights.size == 2 { token = :mention(answer) }
        }
      }
    }
    :shift(is_up) => {
      for edit row in rows {
        for edit light in row.lights {
          if light.number >= was.lights[0].number {
            light.number += if is_up { 1 } else { -1 }
          }
        }
      }

      places = all_places(rows)
      if Set.of(places).size < places.size or places.any(place => not (1 <= place.0 <= 999)) {
        return none
      }
    }
    :rewrite(tokens) => {
      if tokens.any(token => token is :mention(other) and rows.all(row => row.answer != other)) {
        return none
      }

      for i, token in tokens {
        if token == :plural and (i == 0 or tokens[i - 1].needed() is none) { return none }
        :part(other, tag) = token else continue
        row = try rows.first_where(it => it.answer == other)
        if row.lights.size == 1 or row.find(tag) is none { return none }
      }

      rows[at].clue = tokens + [last_word]
      rows[at].has_typed_lengths = false
    }
    :type_more | :type_lengths if was.has_typed_lengths => return none
    :type_more => rows[at].clue.push(:word(:number))
    :type_lengths => rows[at].has_typed_lengths = true
    :draw_from(from) => {
      if from == answer or was.mentions().has(from) or rows.all(row => row.answer != from) {
        return none
      }

      gaps =
        List.filled_by(was.clue.size, i => i).filter(i => was.clue[i] is :gap(_) | :lost_part(_))
      if gaps.min_by(i => (was.clue[i] != :gap(from), was.clue[i] != :lost_part(from), i))
          is some(gap) {
        rows[at].clue[gap] = :mention(from)
      } else {
        rows[at].clue.push(:mention(from))
      }
    }
    :cut_first => rows[at].replace(try was.mentions().first(), [])
    :spell_out_first => {
      first = try was.mentions().first()
      if Tag.all.any(tag => was.clue.has(:part(first, tag))) { return none }
      rows[at].replace(first, [:spelled(first)])
    }
    :mark_first => rows[at].clue[try was.clue.find(:word(:number))] = :word(:marked)
    :toggle_unaided => rows[at].is_unaided = not was.is_unaided
    :toggle_short => {}
  }

  rows
}

// What the setter types to get this clue.
pub fn Model.typed(self, clue: [Token]) -> Text {
  words = clue.map(token => match token {
    :word(word) => "{word.typed}"
    :spelled(answer) => "{answer.name}"
    :mention(answer) => "[{answer.name}]"
    :part(answer, tag) => "[{@row(answer).light(tag).in_full()}]"
    :gap(answer) => "[?{answer.text}]"
    :lost_part(answer) => "[?part of {answer.text}]"
    :plural => "+s"
  })

  run_together(words)
}

// Puts a space before each word, unless it begins with a plus.
fn run_together(words: [Text]) -> Text { words.join(" ").replace(" +", "") }

pub fn Model.listed(self) -> List<Row> {
  @rows.sorted_by(row => (row.lights[0].direction == :down, row.lights[0].number))
}

// A clue and its length, as they're shown on the screen or else as they're copied.
pub fn Model.wording(self, row: Row, is_copy: Bool = false) -> Text {
  var words = row.clue.map(token => match token {
    :word(word) => "{word.text}"
    :spelled(answer) => "{answer.name}"
    :mention(answer) if @is_short => @reference(@row(answer).lights[0])
    :mention(answer) => @row(answer).lights.map(light => @reference(light)).join(",")
    :part(answer, tag) => @reference(@row(answer).light(tag))
    :lost_part(answer) => if is_copy { "_____" } else { "gap: part of {answer.text}" }
    :gap(answer) => if is_copy { "_____" } else { "gap: {answer.text}" }
    :plural => "+s"
  })

  for i in 1..words.size {
    if row.clue[i] == :plural and words[i - 1].ends_with("across") { words[i] = "+es" }
  }

  "{run_together(words)} ({row.answer.text.size})"
}

pub fn Light.in_full(self) -> Text { "{@number} {@direction.name}" }

fn Model.reference(self, light: Light) -> Text {
  is_shared = all_places(@rows).count(place => place.0 == light.number) > 1
  if is_shared { light.in_full() } else { "{light.number}" }
}

// A line for each place that runs this way.
pub fn Model.lines(self, direction: Direction, is_copy: Bool = false) -> List<Text> {
  var lines = List<(Int, Text)>()
  for row in @rows {
    later = row.lights[1..].map(light => ",{@reference(light)}").join("")
    for i, light in row.lights {
      rest = if i == 0 {
        "{later} {@wording(row, is_copy: is_copy)}"
      } else {
        " See {@reference(row.lights[0])}"
      }

      if light.direction == direction { lines.push((light.number, rest)) }
    }
  }

  lines.sorted().map(((number, rest)) => "{number}{rest}")
}

pub fn Model.copied(self) -> Text {
  var sections = List<Text>()
  for (direction, heading) in [(Direction.across, "Across"), (Direction.down, "Down")] {
    lines = @lines(direction, is_copy: true)
    if not lines.is_empty() { sections.push("{heading}\n{lines.join("\n")}") }
  }

  sections.join("\n\n") + "\n"
}

pub fn Model.copy_notice(self) -> Text {
  tokens = @rows.flat_map(row => copy row.clue)
  match (tokens.any(token => token is :gap(_) | :lost_part(_)), tokens.has(:word(:number))) {
    (false, false) => "Copied the clues."
    (true, false) => "Copied, but there are still gaps in the clues."
    (false, true) => "Copied, but there are still unlinked numbers in the clues."
    (true, true) => "Copied, but there are still gaps and unlinked numbers in the clues."
  }
}

// The clues with a plain 2 in them, if a part numbered 2 is somewhere else in `next`.
pub fn Model.asks_about(self, next: Model) -> List<Answer> {
  is_moved = @rows.any(row => {
    after = next.rows.first_where(it => it.answer == row.answer) else return false
    row.lights.any(
      was => was.number == 2 and after.lights.any(now => now.tag == was.tag and now != was)
    )
  })

  @listed().filter(row => is_moved and row.clue.has(:word(:number))).map(row => row.answer)
}

// Whether a solver can have this answer within so many steps, if she never cracks `missed`.
pub fn Model.reaches(self, answer: Answer, missed: Answer? = none, steps: Int = 4) -> Bool {
  if steps == 0 or answer == missed { return false }
  row = @row(answer)
  has_gap = row.clue.any(token => token is :gap(_) | :lost_part(_))
  row.is_unaided
    or (not has_gap and row.mentions().all(it => @reaches(it, missed: missed, steps: steps - 1)))
}

pub fn Model.stranded_by(self, answer: Answer) -> List<Answer> {
  others = @rows.map(row => row.answer).filter(other => other != answer)
  others.filter(other => @reaches(other) and not @reaches(other, missed: answer))
}
