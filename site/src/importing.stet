// Reads a pasted clue list, such as one that was copied with its answers.
import unicode
import ./clue { Id, Piece }
import ./label { Citation, Direction, Label }
import ./loose { loose_numbers, tied }
import ./notation { read_answer, read_clue }
import ./printing { printed_gap }
import ./puzzle { Puzzle }

pub data BadLine { number: Int, problem: Text }

// A longer one in parentheses is a year or the like, and is left in the clue.
type WordLength = Int where 1 <= it <= 50

pub fn import_list(text: Str) -> Puzzle {
  var puzzle = Puzzle(), section: Direction? = none
  var wordings = Map<Id, Text>()
  for i, untrimmed in text.lines() {
    line = unicode.words(untrimmed).join(" ")
    if line.is_empty() { continue }
    if Direction.from_name(line.trim_suffix(":").lower_ascii()) is some(direction) {
      section = direction
      continue
    }

    (first, rest) = line.cut(' ')
    if read_label(first, section) is some(label) {
      (wording, answer) = split_answer(rest else "")
      id = puzzle.add(label, answer)
        else fail BadLine { number: i + 1, problem: "repeats {label.long()}" }
      wordings[id] = wording
    } else if section is none and puzzle == Puzzle() {
      puzzle.title = line
    } else {
      problem = if section is none {
        "needs Across or Down above it"
      } else {
        "doesn’t begin with a clue’s number"
      }

      fail BadLine { number: i + 1, problem }
    }
  }

  // A clue may mention a later one, so none is read until all the entries are there.
  for id, wording in wordings { puzzle.set_clue(id, linked(puzzle, wording)) }
  puzzle
}

fn read_label(word: Str, section: Direction?) -> Label? {
  citation = try Citation.parse(word.trim_suffix("."))
  Label { number: citation.number, direction: citation.direction else try section }
}

// Splits "Idle worker (5) DRONE" into its wording and answer. With no answer, that's "?????".
fn split_answer(line: Str) -> (Text, Text) {
  (wording, some(ending)) = line.cut_last('(') else return (line, "")
  (lengths, some(answer)) = ending.cut(')') else return (line, "")
  unknown = unknown_answer(lengths) else return (line, "")
  (wording.trim(), if answer.is_blank() { unknown } else { read_answer(answer) })
}

fn unknown_answer(lengths: Str) -> Text? {
  var words = List<Text>()
  for word in lengths.split(',') {
    var parts = List<Text>()
    for part in word.split('-') {
      parts.push("?".repeat(try WordLength.of(try part.trim().to_int())))
    }

    words.push(parts.join("-"))
  }

  words.join(" ")
}

// Reads a clue, and links each number in it that can only mean one entry.
fn linked(puzzle: Puzzle, wording: Str) -> List<Piece> {
  var clue = read_clue(puzzle, wording.replace(printed_gap, "[?]"))
  loop {
    loose = loose_numbers(puzzle, clue).first_where(it => it.fits.size == 1) else return clue
    clue = tied(clue, loose, loose.fits[0])
  }
}
