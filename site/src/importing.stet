// Reads a pasted clue list, such as one that was copied with its answers.
import unicode
import ./clue { Id, Piece, joined }
import ./label { Citation, Direction, Label }
import ./loose { LooseNumber, loose_numbers, tied }
import ./notation { read_answer, read_clue }
import ./printing { enumeration, printed_gap }
import ./puzzle { Entry, Puzzle }

pub data BadLine { number: Int, problem: Text }

// A longer one in parentheses is a year or the like, and is left in the clue.
type WordLength = Int where 1 <= it <= 50

// A line after its number, split at its lengths: "Idle worker ", "(5)" and " DRONE".
data Parts { wording: Text, lengths: Text = "", rest: Text = "" }

pub fn import_list(text: Str) -> Puzzle {
  var puzzle = Puzzle(), section: Direction? = none
  var unread = Map<Id, Parts>()
  lines = text.lines().map(line => unicode.words(line).join(" "))
  for i, line in lines {
    if line.is_empty() { continue }
    is_first = section is none and puzzle == Puzzle()
    if is_first and begins_with_title(lines[i..]) {
      puzzle.title = line
      continue
    }

    if read_heading(line) is some(direction) {
      section = direction
      continue
    }

    (first, rest) = line.cut(' ')
    if read_label(first, section) is some(label) {
      parts = split_at_lengths(rest else "")
      answer = parts.answer() else {
        problem = "ends with “{parts.rest.trim()}”, which isn’t an answer that fits {parts.lengths}"
        fail BadLine { number: i + 1, problem }
      }

      id = puzzle.add(label, answer)
        else fail BadLine { number: i + 1, problem: "repeats {label.long()}" }
      unread[id] = parts
    } else if is_first {
      puzzle.title = line
    } else {
      problem = if section is none {
        "needs Across or Down above it"
      } else {
        "doesn’t begin with a clue’s number"
      }

      fail BadLine { number: i + 1, problem }
    }
  }

  // A clue may mention a later one, so none is read until all the entries are there.
  for id, parts in unread { puzzle.set_clue(id, parts.clue(puzzle, id)) }
  puzzle
}

// A title that's set out as in a copied list may be one such as "3D Chess" or "Down".
fn begins_with_title(lines: [Text]) -> Bool {
  lines is [first, "", third, ..]
    and read_heading(third) is not none
    and split_at_lengths(first).lengths.is_empty()
}

fn read_heading(line: Str) -> Direction? {
  Direction.from_name(line.trim_suffix(":").lower_ascii())
}

fn read_label(word: Str, section: Direction?) -> Label? {
  citation = try Citation.parse(word.trim_suffix("."))
  Label { number: citation.number, direction: citation.direction else try section }
}

// The lengths are the last parentheses that begin with the length of a word.
fn split_at_lengths(line: Str) -> Parts {
  for at in reverse 0..line.size {
    if line[at] != '(' { continue }
    (inside, some(rest)) = line[at + 1..].cut(')') else continue
    (digits, _) = unicode.split_prefix_where(inside.trim(), c => c.is_digit())
    if digits.to_int() is some(length) and WordLength.of(length) is not none {
      return Parts { wording: line[..at], lengths: "({inside})", rest }
    }
  }

  Parts { wording: line }
}

// This is "?????" if only the length is given, and none if the answer doesn't have that length.
fn Parts.answer(self) -> Text? {
  unknown = unknown_answer(@lengths) else return ""
  if @rest.is_blank() { return unknown }
  answer = read_answer(@rest)
  if enumeration(answer) == enumeration(unknown) { answer } else { none }
}

// Lengths that the page couldn't print itself, such as (8, 2 words), stay in the clue as words.
fn Parts.clue(self, puzzle: Puzzle, id: Id) -> List<Piece> {
  if unknown_answer(@lengths) is not none { return linked(puzzle, id, @wording.trim()) }
  joined(linked(puzzle, id, @wording) + [Piece.words(@lengths)] + linked(puzzle, id, @rest))
}

fn unknown_answer(lengths: Str) -> Text? {
  var words = List<Text>()
  for word in lengths.trim_prefix("(").trim_suffix(")").split(',') {
    var parts = List<Text>()
    for part in word.split('-') {
      parts.push("?".repeat(try WordLength.of(try part.trim().to_int())))
    }

    words.push(parts.join("-"))
  }

  words.join(" ")
}

// Reads a clue, and links each number in it that it safely can.
fn linked(puzzle: Puzzle, id: Id, wording: Str) -> List<Piece> {
  clue = read_clue(puzzle, wording.replace(printed_gap, "[?]"))
  var entry = Entry { ..puzzle.entry(id), clue }
  loop {
    loose = loose_numbers(puzzle, entry).first_where(it => is_safe_to_link(puzzle, it))
      else return entry.clue
    entry.clue = tied(entry.clue, loose, puzzle.mention_of(loose.fits[0]))
  }
}

// Whether it can only mean one entry, and any whole "across" or "down" in it would still be
// printed.
fn is_safe_to_link(puzzle: Puzzle, loose: LooseNumber) -> Bool {
  [part] = loose.fits else return false
  has_word = Direction.all.any(direction => loose.text.lower_ascii().ends_with(direction.name))
  not has_word or puzzle.cite(part).direction is not none
}
