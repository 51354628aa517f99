// The numbers in a clue that are plain words, and linking or marking them. A renumbering would
// leave those behind, and one that fits no entry may have been left already.
import ./citation { Citation }
import ./clue { Id, Part, Piece, besides_words, joined, reading }
import ./place { Direction, Place }
import ./puzzle { Entry, Puzzle }
import ./scanning { Span, WrittenNumber, digits, written_numbers }

// It can be linked to any of `fits`.
pub data LooseNumber { span: Span, text: Text, citation: Citation, fits: List<Part> }

// If there's no 5 down, the number in "Knock 5 down" may still be meant for 5 across.
pub fn LooseNumber.may_mean(self, place: Place) -> Bool {
  @citation.fits(place) or (@fits.is_empty() and @citation.number == place.number)
}

pub fn LooseNumber.new(puzzle: Puzzle, written: WrittenNumber) -> LooseNumber {
  citation = written.citation
  LooseNumber { span: written.span, text: written.text, citation, fits: puzzle.fitting(citation) }
}

pub fn loose_numbers(puzzle: Puzzle, entry: Entry) -> List<LooseNumber> {
  written_numbers(entry).filter_map(written => {
    if written.has_digits_before or written.has_digits_after { return none }
    LooseNumber(puzzle, written)
  })
}

pub fn clues_with_loose_numbers(puzzle: Puzzle) -> List<Id> {
  claim every id, entry in puzzle.entries {
    if loose_numbers(puzzle, entry) returns found { result.has(id) == not found.is_empty() }
  }

  puzzle.in_order().filter(id => has_loose_number(puzzle, id))
}

fn has_loose_number(puzzle: Puzzle, id: Id) -> Bool {
  claim if puzzle.entries.get(id) is some(entry) and loose_numbers(puzzle, entry) returns found {
    result == not found.is_empty()
  }

  not loose_numbers(puzzle, puzzle.entry(id)).is_empty()
}

// The clues with a loose number whose place has been moved in `after`.
pub fn left_behind(before: Puzzle, after: Puzzle) -> List<Id> {
  claim every id, entry in before.entries {
    if loose_numbers(before, entry) returns found {
      result.has(id) == any loose in found { loose.is_left_behind(before, after) }
    }
  }

  before.in_order().filter(id => has_number_left_behind(before, after, id))
}

fn has_number_left_behind(before: Puzzle, after: Puzzle, id: Id) -> Bool {
  claim if before.entries.get(id) is some(entry) and loose_numbers(before, entry) returns found {
    result == any loose in found { loose.is_left_behind(before, after) }
  }

  loose_numbers(before, before.entry(id)).any(loose => loose.is_left_behind(before, after))
}

fn LooseNumber.is_left_behind(self, before: Puzzle, after: Puzzle) -> Bool {
  // One that isn't still leads to each part that it did.
  claim every id, entry in before.entries {
    every index, place in entry.places {
      if not result and @citation.fits(place) {
        after.find_place(Part { id, index }) is some(now) and @citation.fits(now)
      }
    }
  }

  // One that is has the number of a part that moves.
  claim if result {
    any part: Part {
      before.find_place(part) is some(place)
        and place.number == @citation.number
        and after.find_place(part) != place
    }
  }

  Direction.all.any(direction => {
    place = Place { number: @citation.number, direction }
    @may_mean(place) and before.at(place) is some(part) and after.find_place(part) != place
  })
}

// Turns a loose number, or a list of them, into this mention. A plural keeps just its last "s",
// even in "5 acrosses", since printing adds the "e" wherever it's needed.
pub fn linked(clue: [Piece], span: Span, mention: Piece) -> List<Piece> {
  require mention.needed() is not none

  // It draws that one arrow, and loses no other arrow, no gap and no mark.
  claim every piece: Piece {
    piece is :words(_) or result.has(piece) == (piece == mention or clue.has(piece))
  }

  // Even a repeated one is kept, and the new mention is in the number's place among them.
  claim if joined(clue) returns pieces {
    besides_words(result)
      == besides_words(pieces[..span.piece]) + [mention] + besides_words(pieces[span.piece + 1..])
  }

  spliced(joined(clue), span, if span.is_plural { span.end - 1 } else { span.end }, mention)
}

// Marks a loose number as only a number.
pub fn marked(clue: [Piece], span: Span) -> List<Piece> {
  claim reading(result) == reading(clue)

  // The arrows, and what's reachable, depend on nothing else in a clue.
  claim every piece: Piece {
    if piece is :mention(_) | :part(_) | :gap(_) { result.has(piece) == clue.has(piece) }
  }

  pieces = joined(clue)
  :words(words) = pieces[span.piece] else panic("it was found in this clue")
  end = words.bytes.skip(span.start, digits)
  spliced(pieces, span, end, :only_number(words[span.start..end]))
}

// Puts a piece in place of a span, as far as byte `end`.
fn spliced(clue: [Piece], span: Span, end: Int, piece: Piece) -> List<Piece> {
  :words(words) = clue[span.piece] else panic("it was found in this clue")
  middle: List<Piece> = [:words(words[..span.start]), piece, :words(words[end..])]
  clue[..span.piece] + middle.filter(it => it != :words("")) + clue[span.piece + 1..]
}
