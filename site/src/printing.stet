// The clues as a solver will see them.
import unicode
import ./clue { Id, Piece, letters, shows, spaced }
import ./label { Direction, Label }
import ./puzzle { Entry, Puzzle }

pub const printed_gap = "_____"

// The lengths of an answer's words, as in "(3,5)" or "(4-2)". It's empty until there's an answer.
pub fn enumeration(answer: Str) -> Text {
  words =
    unicode.words(answer).map(word => hyphenated_lengths(word)).filter(it => not it.is_empty())
  if words.is_empty() { "" } else { "({words.join(",")})" }
}

fn hyphenated_lengths(word: Str) -> Text {
  lengths = word.split('-').list().map(part => part.char_list().count(c => fills_a_square(c)))
  lengths.filter(length => length > 0).map(length => "{length}").join("-")
}

// A question mark stands for a letter that isn't known yet.
fn fills_a_square(c: Char) -> Bool { c == '?' or unicode.is_letter(c) or unicode.is_digit(c) }

// Whether the setter has ended the clue with just the lengths that would be printed after it.
pub fn has_typed_lengths(entry: Entry) -> Bool {
  var ending = ""
  for piece in entry.clue {
    match piece {
      :words(words) => ending.add(words)
      :only_number(digits) => ending.add(digits)
      :mention(_) | :gap(_) => ending.clear()
    }
  }

  lengths = enumeration(entry.answer)
  not lengths.is_empty() and unicode.trim(ending).ends_with(lengths)
}

pub fn added_lengths(entry: Entry) -> Text {
  if has_typed_lengths(entry) { "" } else { enumeration(entry.answer) }
}

spec fn in_full(label: Label) -> [u8] {
  signed_decimal(label.number)
    + if label.direction == :across { " across".bytes } else { " down".bytes }
}

// A mention is its entry's number, with the direction if another entry has that number too.
spec fn as_printed(puzzle: Puzzle, piece: Piece) -> [u8] {
  match piece {
    :words(words) => words.bytes
    :only_number(digits) => digits.bytes
    :gap(_) => "_____".bytes
    :mention(id) => {
      label = puzzle.entries.get(id)?.label else return []
      is_shared = any _, entry in puzzle.entries {
        entry.label.number == label.number and entry.label.direction != label.direction
      }

      if is_shared { in_full(label) } else { signed_decimal(label.number) }
    }
  }
}

// Whether a solver who reads this text could take it to mean the entry with this label.
spec fn points_to(text: [u8], label: Label) -> Bool {
  text == signed_decimal(label.number) or text == in_full(label)
}

pub fn print_piece(puzzle: Puzzle, piece: Piece) -> Text {
  claim result == as_printed(puzzle, piece)

  // The text of a mention sends a solver to that entry, and to no other.
  claim if piece is :mention(id) {
    every other, entry in puzzle.entries { points_to(result, entry.label) == (other == id) }
  }

  match piece {
    :words(words) => words
    :only_number(digits) => digits
    :mention(id) => puzzle.cite(id).printed()
    :gap(_) => printed_gap
  }
}

fn print_wording(puzzle: Puzzle, clue: [Piece]) -> Text {
  // Spaces aside, it's the text of every piece, in order, and nothing more.
  claim letters(result) == clue.flat_map(piece => letters(as_printed(puzzle, piece)))

  // Its spaces are those that keep each mention apart from other digits.
  claim if spaced(clue) returns apart {
    result == apart.flat_map(piece => as_printed(puzzle, piece))
  }

  pieces = spaced(clue)
  proof filter_flat_map(clue, shows, piece => letters(as_printed(puzzle, piece)))

  var wording = ""
  for i, next in pieces {
    invariant letters(wording) == pieces[..i].flat_map(piece => letters(as_printed(puzzle, piece)))
    invariant wording == pieces[..i].flat_map(piece => as_printed(puzzle, piece))

    wording.add(print_piece(puzzle, next))
  }

  wording
}

pub fn print_clue(puzzle: Puzzle, id: Id) -> Text {
  entry = puzzle.entry(id)
  wording = print_wording(puzzle, entry.clue)
  unicode.words("{entry.label.number} {wording} {added_lengths(entry)}").join(" ")
}

pub fn print_list(puzzle: Puzzle, with_answers: Bool = false) -> Text {
  var sections = List<Text>()
  if not puzzle.title.is_blank() { sections.push(puzzle.title.trim()) }
  for direction in Direction.all {
    lines = puzzle.running(direction).map(id => {
      answer = puzzle.entry(id).answer
      print_clue(puzzle, id)
        + (if with_answers and not answer.is_empty() { " {answer}" } else { "" })
    })

    if not lines.is_empty() { sections.push("{direction.heading}\n{lines.join("\n")}") }
  }

  sections.join("\n\n") + "\n"
}
