// A plain model of the page, for runs of edits. It shares no code with the page: a clue is a list
// of words, a mention is an answer, and Undo is a stack.
import ./label { Direction }

pub table Answer | text: Str {
  bee            | "BEE"
  hive           | "HIVE"
  queen          | "QUEEN"
  nectar         | "NECTAR"
}

// Words that could be taken for a mention, or for part of one.
pub table Word | text: Str | typed: Str {
  opening      | "["       | "[[]"
  closing      | "]"       | "]"
  number       | "2"       | "2"
  marked       | "2"       | "[=2]"
  answer       | "hive"    | "hive"
  accented     | "é?"      | "é?"
}

pub type Token = word(Word) | spelled(Answer) | mention(Answer) | gap(Answer)
pub type Tokens = List<Token> where it.size <= 5
pub type Place = Int where 1 <= it <= 4

pub type Change =
  | delete
  | renumber(Place, Direction)
  | shift(is_up: Bool)
  | rewrite(Tokens)
  | type_more  // Adds a word to whatever the field shows, which reads the whole clue again.
  | draw_from(Answer)
  | cut_first
  | spell_out_first
  | mark_first
  | toggle_unaided

pub type Step = change(Answer, Change) | undo | redo

pub data Row {
  answer: Answer,
  number: Int,
  direction: Direction,
  clue: List<Token>,
  is_unaided: Bool = false,
}

pub fn Row.mentions(self) -> List<Answer> {
  @clue.filter_map(token => if token is :mention(answer) { some(answer) } else { none })
}

fn Row.replace(edit self, answer: Answer, by: [Token]) {
  @clue =
    @clue.flat_map(token => if token == :mention(answer) { copy by } else { List.filled(1, token) })
}

pub data Model { rows: List<Row>, past: List<List<Row>> = [], future: List<List<Row>> = [] }

// Every clue has this word, so none is empty, and typing one afresh always begins by changing it.
pub const last_word = Token.word(:accented)

pub fn Model.new() -> Model {
  Model {
    rows: [
      Row { answer: :bee, number: 1, direction: :across, clue: [last_word] },
      Row {
        answer: :hive,
        number: 1,
        direction: :down,
        clue: [:word(:opening), :mention(:bee), :word(:closing), last_word],
      },
      Row {
        answer: :queen,
        number: 2,
        direction: :down,
        clue: [:mention(:hive), :mention(:bee), :mention(:hive), last_word],
      },
      Row {
        answer: :nectar,
        number: 4,
        direction: :across,
        clue: [:gap(:hive), :mention(:queen), :gap(:bee), last_word],
      },
    ],
  }
}

pub fn Model.row(self, answer: Answer) -> Row {
  @rows.first_where(row => row.answer == answer) else panic("it has been deleted")
}

// Returns false, and does nothing, if the page doesn't offer this step.
pub fn Model.apply(edit self, step: Step) -> Bool {
  match step {
    :undo => {
      rows = @past.pop() else return false
      @future.push(replace(edit @rows, rows))
    }
    :redo => {
      rows = @future.pop() else return false
      @past.push(replace(edit @rows, rows))
    }
    :change(answer, change) => {
      rows = changed(@rows, answer, change) else return false
      @past.push(replace(edit @rows, rows))
      @future.clear()
    }
  }

  true
}

fn changed(take rows: List<Row>, answer: Answer, change: Change) -> List<Row>? {
  at = try rows.find_where(it => it.answer == answer)
  was = copy rows[at]
  match change {
    :delete => {
      _ = rows.remove(at)
      for edit row in rows { row.replace(answer, [:gap(answer)]) }
    }
    :renumber(number, direction) => {
      if (was.number, was.direction) == (number, direction) { return none }
      for edit row in rows {
        if (row.number, row.direction) == (number, direction) {
          row = Row { ..row, number: was.number, direction: was.direction }
        }
      }

      rows[at] = Row { ..was, number, direction }
    }
    :shift(is_up) => {
      for edit row in rows {
        if row.number >= was.number {
          row.number += if is_up { 1 } else { -1 }
        }
      }

      places = Set.of(rows.map(row => (row.number, row.direction)))
      if places.size < rows.size or rows.any(row => not (1 <= row.number <= 999)) { return none }
    }
    :rewrite(tokens) => {
      if tokens.any(token => token is :mention(other) and rows.all(row => row.answer != other)) {
        return none
      }

      rows[at].clue = tokens + [last_word]
    }
    :type_more => rows[at].clue.push(:word(:number))
    :draw_from(from) => {
      if from == answer or was.mentions().has(from) or rows.all(row => row.answer != from) {
        return none
      }

      gaps = List.filled_by(was.clue.size, i => i).filter(i => was.clue[i] is :gap(_))
      if gaps.min_by(i => (was.clue[i] != :gap(from), i)) is some(gap) {
        rows[at].clue[gap] = :mention(from)
      } else {
        rows[at].clue.push(:mention(from))
      }
    }
    :cut_first => rows[at].replace(try was.mentions().first(), [])
    :spell_out_first => {
      first = try was.mentions().first()
      rows[at].replace(first, [:spelled(first)])
    }
    :mark_first => rows[at].clue[try was.clue.find(:word(:number))] = :word(:marked)
    :toggle_unaided => rows[at].is_unaided = not was.is_unaided
  }

  rows
}

// What the setter types to get this clue.
pub fn typed(clue: [Token]) -> Text {
  words = clue.map(token => match token {
    :word(word) => "{word.typed}"
    :spelled(answer) => "{answer.name}"
    :mention(answer) => "[{answer.name}]"
    :gap(answer) => "[?{answer.text}]"
  })

  words.join(" ")
}

pub fn Model.listed(self) -> List<Row> {
  @rows.sorted_by(row => (row.direction == :down, row.number))
}

// A clue and its length, as they're shown on the screen or else as they're copied.
pub fn Model.wording(self, row: Row, is_copy: Bool = false) -> Text {
  words = row.clue.map(token => match token {
    :word(word) => "{word.text}"
    :spelled(answer) => "{answer.name}"
    :mention(answer) => @reference(@row(answer))
    :gap(answer) => if is_copy { "_____" } else { "gap: {answer.text}" }
  })

  "{words.join(" ")} ({row.answer.text.size})"
}

fn Model.reference(self, row: Row) -> Text {
  is_shared = @rows.count(other => other.number == row.number) > 1
  if is_shared { "{row.number} {row.direction.name}" } else { "{row.number}" }
}

pub fn Model.copied(self) -> Text {
  var sections = List<Text>()
  for (direction, heading) in [(Direction.across, "Across"), (Direction.down, "Down")] {
    rows = @listed().filter(row => row.direction == direction)
    lines = rows.map(row => "\n{row.number} {@wording(row, is_copy: true)}")
    if not rows.is_empty() { sections.push(heading + lines.join("")) }
  }

  sections.join("\n\n") + "\n"
}

pub fn Model.copy_notice(self) -> Text {
  tokens = @rows.flat_map(row => copy row.clue)
  match (tokens.any(token => token is :gap(_)), tokens.has(:word(:number))) {
    (false, false) => "Copied the clues."
    (true, false) => "Copied, but there are still gaps in the clues."
    (false, true) => "Copied, but there are still unlinked numbers in the clues."
    (true, true) => "Copied, but there are still gaps and unlinked numbers in the clues."
  }
}

// The clues with a plain 2 in them, if an entry numbered 2 is somewhere else in `next`.
pub fn Model.asks_about(self, next: Model) -> List<Answer> {
  is_moved = @rows.any(row => {
    after = next.rows.first_where(it => it.answer == row.answer) else return false
    row.number == 2 and (after.number, after.direction) != (2, row.direction)
  })

  @listed().filter(row => is_moved and row.clue.has(:word(:number))).map(row => row.answer)
}

// Whether a solver can have this answer within so many steps, if she never cracks `missed`.
pub fn Model.reaches(self, answer: Answer, missed: Answer? = none, steps: Int = 4) -> Bool {
  if steps == 0 or answer == missed { return false }
  row = @row(answer)
  has_gap = row.clue.any(token => token is :gap(_))
  row.is_unaided
    or (not has_gap and row.mentions().all(it => @reaches(it, missed: missed, steps: steps - 1)))
}

pub fn Model.stranded_by(self, answer: Answer) -> List<Answer> {
  others = @rows.map(row => row.answer).filter(other => other != answer)
  others.filter(other => @reaches(other) and not @reaches(other, missed: answer))
}
