// The clues as a solver will see them.
import unicode
import ./clue { Id, Piece }
import ./label { Direction }
import ./puzzle { Puzzle }

pub const printed_gap = "_____"

// The lengths of an answer's words, as in "(3,5)" or "(4-2)". It's empty until there's an answer.
pub fn enumeration(answer: Str) -> Text {
  words =
    unicode.words(answer).map(word => hyphenated_lengths(word)).filter(it => not it.is_empty())
  if words.is_empty() { "" } else { "({words.join(",")})" }
}

fn hyphenated_lengths(word: Str) -> Text {
  lengths = word.split('-').list().map(part => part.char_list().count(c => fills_a_square(c)))
  lengths.filter(length => length > 0).map(length => "{length}").join("-")
}

// A question mark stands for a letter that isn't known yet.
fn fills_a_square(c: Char) -> Bool { c == '?' or unicode.is_letter(c) or unicode.is_digit(c) }

pub fn print_piece(puzzle: Puzzle, piece: Piece) -> Text {
  match piece {
    :words(words) => words
    :mention(id) => puzzle.cite(id).printed()
    :gap(_) => printed_gap
  }
}

// Keeps a mention apart from any digits beside it, or 3 and then 4 would be read as 34.
pub fn spaced(clue: [Piece]) -> List<Piece> {
  var pieces = List<Piece>(), follows_digit = false
  for piece in clue {
    (starts, ends) = digit_edges(piece)
    if follows_digit and starts { pieces.push(:words(" ")) }
    pieces.push(piece)
    follows_digit = ends
  }

  pieces
}

// Whether a piece may start with a digit, and whether it may end with one.
fn digit_edges(piece: Piece) -> (Bool, Bool) {
  match piece {
    :mention(_) => (true, true)
    :words(words) if not words.is_empty() => (words[0].is_digit(), words[words.size - 1].is_digit())
    else => (false, false)
  }
}

pub fn print_clue(puzzle: Puzzle, id: Id) -> Text {
  entry = puzzle.entry(id)
  wording = spaced(entry.clue).map(piece => print_piece(puzzle, piece)).join("")
  unicode.words("{entry.label.number} {wording} {enumeration(entry.answer)}").join(" ")
}

pub fn print_list(puzzle: Puzzle, with_answers: Bool = false) -> Text {
  var sections = List<Text>()
  if not puzzle.title.is_blank() { sections.push(puzzle.title.trim()) }
  for direction in Direction.all {
    lines = puzzle.running(direction).map(id => {
      answer = puzzle.entry(id).answer
      print_clue(puzzle, id)
        + (if with_answers and not answer.is_empty() { " {answer}" } else { "" })
    })

    if not lines.is_empty() { sections.push("{direction.heading}\n{lines.join("\n")}") }
  }

  sections.join("\n\n") + "\n"
}
