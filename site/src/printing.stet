// The clues as a solver will see them.
import unicode
import ./clue { Id, Part, Piece, joined, letters, shows, spaced }
import ./lengths { added_lengths }
import ./place { Direction, Place }
import ./puzzle { Puzzle }

pub const printed_gap = "_____"

spec fn in_full(place: Place) -> [u8] {
  signed_decimal(place.number)
    + if place.direction == :across { " across".bytes } else { " down".bytes }
}

// A place is its number, with the direction if that number is used the other way too.
spec fn place_as_printed(puzzle: Puzzle, place: Place) -> [u8] {
  is_shared = any _, entry in puzzle.entries {
    any other in entry.places {
      other.number == place.number and other.direction != place.direction
    }
  }

  if is_shared { in_full(place) } else { signed_decimal(place.number) }
}

spec fn after_commas(puzzle: Puzzle, places: [Place]) -> [u8] {
  places.flat_map(place => ",".bytes + place_as_printed(puzzle, place))
}

spec fn as_printed(puzzle: Puzzle, piece: Piece) -> [u8] {
  match piece {
    :words(words) => words.bytes
    :only_number(digits) => digits.bytes
    :gap(_) => "_____".bytes
    :part(part) => {
      place = puzzle.find_place(part) else return []
      place_as_printed(puzzle, place)
    }
    :mention(id) => {
      entry = puzzle.entries.get(id) else return []
      first = place_as_printed(puzzle, entry.places[0])
      if puzzle.has_short_references {
        first
      } else {
        first + after_commas(puzzle, entry.places[1..])
      }
    }
  }
}

// Whether a solver who reads this text could take it to mean this place.
spec fn points_to(text: [u8], place: Place) -> Bool {
  text == signed_decimal(place.number) or text == in_full(place)
}

// Whether this text sends a solver to that part, and to no other.
spec fn leads_only_to(puzzle: Puzzle, text: [u8], part: Part) -> Bool {
  every id, entry in puzzle.entries {
    every index, place in entry.places { points_to(text, place) == (Part { id, index } == part) }
  }
}

fn print_place(puzzle: Puzzle, part: Part) -> Text {
  claim puzzle.find_place(part) is some(place) and result == place_as_printed(puzzle, place)
  claim leads_only_to(puzzle, result, part)

  puzzle.cite(part).printed()
}

fn print_later_places(puzzle: Puzzle, id: Id) -> Text {
  claim puzzle.entries.get(id) is some(entry) and result == after_commas(puzzle, entry.places[1..])

  var text = ""
  for index in 1..puzzle.entry(id).places.size {
    text.add(",{print_place(puzzle, Part { id, index })}")
  }

  text
}

pub fn print_piece(puzzle: Puzzle, piece: Piece) -> Text {
  claim result == as_printed(puzzle, piece)

  // The text of a mention of one place sends a solver there, and nowhere else.
  claim if piece is :part(part) { leads_only_to(puzzle, result, part) }
  claim if piece is :mention(id) and puzzle.entry(id).places.size == 1 {
    leads_only_to(puzzle, result, Part { id, index: 0 })
  }

  // A short reference sends her to the line that has the entry's clue, and nowhere else.
  claim if piece is :mention(id) and puzzle.has_short_references {
    leads_only_to(puzzle, result, Part { id, index: 0 })
  }

  match piece {
    :words(words) => words
    :only_number(digits) => digits
    :mention(id) if puzzle.has_short_references => print_place(puzzle, Part { id, index: 0 })
    :mention(id) => print_place(puzzle, Part { id, index: 0 }) + print_later_places(puzzle, id)
    :part(part) => print_place(puzzle, part)
    :gap(_) => printed_gap
  }
}

// What a part's line begins with. The clue's own line has all of its entry's places.
pub fn print_numbers(puzzle: Puzzle, part: Part) -> Text {
  claim puzzle.entries.get(part.id) is some(entry)
    and result
      == signed_decimal(entry.places[part.index].number)
        + if part.index == 0 { after_commas(puzzle, entry.places[1..]) } else { [] }

  number = "{puzzle.place(part).number}"
  if part.index == 0 { number + print_later_places(puzzle, part.id) } else { number }
}

// What each later place of this entry has instead of a clue.
pub fn print_see(puzzle: Puzzle, id: Id) -> Text {
  // It leads to the line that has this entry's clue, and to no other.
  claim result.starts_with("See ")
    and leads_only_to(puzzle, result.bytes[4..], Part { id, index: 0 })

  "See {print_place(puzzle, Part { id, index: 0 })}"
}

// The clue with the "e" that a plural such as "5 acrosses" needs. That depends on the numbering, so
// it's never saved.
pub fn with_plurals(puzzle: Puzzle, clue: [Piece]) -> List<Piece> {
  // Nothing changes but an "s" that touches a mention which ends with "across".
  claim if joined(clue) returns pieces {
    result.size == pieces.size and every i, piece in pieces {
      result[i] == piece
        or (i > 0
          and pieces[i - 1].needed() is not none
          and as_printed(puzzle, pieces[i - 1]).ends_with("across")
          and piece is :words(was)
          and result[i] is :words(now)
          and now.bytes is ['e', 's', ..] | ['E', 'S', ..]
          and now.bytes[1..] == was.bytes)
    }
  }

  pieces = joined(clue)
  List.filled_by(pieces.size, i => {
    :words(words) = pieces[i] else return copy pieces[i]
    is_plural = i > 0 and pieces[i - 1].needed() is not none and begins_with_lone_s(pieces[i..])
    if not (is_plural and print_piece(puzzle, pieces[i - 1]).ends_with("across")) {
      return copy pieces[i]
    }

    Piece.words(if words.starts_with("S") { "E{words}" } else { "e{words}" })
  })
}

fn begins_with_lone_s(pieces: [Piece]) -> Bool {
  [:words(words), ..] = pieces else return false
  if words.bytes is not ['s' | 'S', ..] { return false }
  if words[1..].char_list() is [next, ..] { return not unicode.is_word_char(next) }
  pieces is not [_, :only_number(_), ..]
}

fn print_wording(puzzle: Puzzle, clue: [Piece]) -> Text {
  // Spaces aside, it's the text of every piece, in order, and nothing more.
  claim letters(result) == clue.flat_map(piece => letters(as_printed(puzzle, piece)))

  // Its spaces are those that keep each mention apart from other digits.
  claim if spaced(clue) returns apart {
    result == apart.flat_map(piece => as_printed(puzzle, piece))
  }

  pieces = spaced(clue)
  proof filter_flat_map(clue, shows, piece => letters(as_printed(puzzle, piece)))

  var wording = ""
  for i, next in pieces {
    invariant letters(wording) == pieces[..i].flat_map(piece => letters(as_printed(puzzle, piece)))
    invariant wording == pieces[..i].flat_map(piece => as_printed(puzzle, piece))

    wording.add(print_piece(puzzle, next))
  }

  wording
}

pub fn print_clue(puzzle: Puzzle, id: Id) -> Text {
  entry = puzzle.entry(id)
  wording = print_wording(puzzle, with_plurals(puzzle, entry.clue))
  numbers = print_numbers(puzzle, Part { id, index: 0 })
  unicode.words("{numbers} {wording} {added_lengths(entry)}").join(" ")
}

fn print_line(puzzle: Puzzle, part: Part, with_answers: Bool) -> Text {
  // A later place's line has its number and its entry's first place, and nothing more.
  claim if part.index > 0 and puzzle.entries.get(part.id) is some(entry) {
    result
      == signed_decimal(entry.places[part.index].number)
        + " See ".bytes
        + place_as_printed(puzzle, entry.places[0])
  }

  if part.index > 0 {
    return "{print_numbers(puzzle, part)} {print_see(puzzle, part.id)}"
  }

  answer = puzzle.entry(part.id).answer
  print_clue(puzzle, part.id)
    + (if with_answers and not answer.is_empty() { " {answer}" } else { "" })
}

pub fn print_list(puzzle: Puzzle, with_answers: Bool = false) -> Text {
  var sections = List<Text>()
  if not puzzle.title.is_blank() { sections.push(puzzle.title.trim()) }
  for direction in Direction.all {
    lines = puzzle.running(direction).map(part => print_line(puzzle, part, with_answers))
    if not lines.is_empty() { sections.push("{direction.heading}\n{lines.join("\n")}") }
  }

  sections.join("\n\n") + "\n"
}
