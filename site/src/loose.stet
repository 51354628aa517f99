// Finds the numbers in a clue that were typed as plain words. A renumbering would leave those
// behind, and one that fits no entry may have been left already.
import unicode
import ./clue { Id, Part, Piece, besides_words, joined, reading }
import ./place { Citation, Direction, Place, begins_with_separator, max_places }
import ./printing { split_off_lengths }
import ./puzzle { Entry, Puzzle }

// `text` is at byte `start` of the joined clue's piece `piece`, and can be linked to any of `fits`.
pub data LooseNumber { piece: Int, start: Int, text: Text, citation: Citation, fits: List<Part> }

// If there's no 5 down, the number in "Knock 5 down" may still be meant for 5 across.
fn LooseNumber.may_mean(self, place: Place) -> Bool {
  @citation.fits(place) or (@fits.is_empty() and @citation.number == place.number)
}

const digits = ascii_set("0123456789")

const endings: List<Text> = [
  " across", "-across", "across", " ac", "-ac", "ac", "a",
  " down", "-down", "down", " dn", "-dn", "dn", "d",
  " acrosses", "-acrosses", "acrosses", " downs", "-downs", "downs", "s", "",
]

pub fn loose_numbers(puzzle: Puzzle, entry: Entry) -> List<LooseNumber> {
  var found = List<LooseNumber>()
  for i, piece in split_off_lengths(entry).0 {
    :words(words) = piece else continue
    for start in 0..words.size {
      text = number_at(words, start) else continue
      citation = Citation.parse(singular(text)) else continue
      found.push(LooseNumber { piece: i, start, text, citation, fits: puzzle.fitting(citation) })
    }
  }

  found
}

// Plain numbers, such as "1, 5", that may be all the places of any of `entries`, in order. `span`
// is the first of them, with the text of them all.
pub data LooseList { span: LooseNumber, numbers: List<LooseNumber>, entries: List<Id> }

pub fn LooseList.covers(self, loose: LooseNumber) -> Bool {
  loose.piece == @span.piece and @span.start <= loose.start < @span.start + @span.text.size
}

pub fn loose_lists(puzzle: Puzzle, entry: Entry) -> List<LooseList> {
  var found = List<LooseList>()
  for i, piece in split_off_lengths(entry).0 {
    :words(words) = piece else continue
    var start = 0
    while start < words.size {
      list = longest_list(puzzle, words, numbers_from(puzzle, words, i, start))
      start += list?.span.text.size else 1
      found.push(list else continue)
    }
  }

  found
}

// The numbers that follow one another from here, with only separators between them.
fn numbers_from(puzzle: Puzzle, words: Str, piece: Int, first: Int) -> List<LooseNumber> {
  if joins_digits(words, first - 1) { return [] }
  var numbers = List<LooseNumber>(), start = first
  while start < words.size and numbers.size < max_places {
    text = spelling_at(words, start) else break
    citation = Citation.parse(singular(text)) else break
    numbers.push(LooseNumber { piece, start, text, citation, fits: puzzle.fitting(citation) })
    rest = words[start + text.size..]
    if singular(text) != text or not begins_with_separator(rest) { break }
    start = words.size - rest[1..].trim_start().size
  }

  numbers
}

fn longest_list(puzzle: Puzzle, words: Str, run: [LooseNumber]) -> LooseList? {
  first = try run.first()
  heads = puzzle.fitting(Citation { number: first.citation.number }).filter(part => part.index == 0)
  for last in reverse 1..run.size {
    (numbers, end) = (run[..last + 1], run[last].start + run[last].text.size)
    entries =
      heads.map(part => part.id).filter(id => may_all_mean(numbers, puzzle.entry(id).places))
    if entries.is_empty() or joins_digits(words, end) { continue }
    return LooseList {
      span: LooseNumber { ..first, text: words[first.start..end] },
      numbers,
      entries,
    }
  }

  none
}

fn may_all_mean(numbers: [LooseNumber], places: [Place]) -> Bool {
  numbers.size == places.size and every i, number in numbers { number.may_mean(places[i]) }
}

pub fn clues_with_loose_numbers(puzzle: Puzzle) -> List<Id> {
  claim every id, entry in puzzle.entries {
    if loose_numbers(puzzle, entry) returns found { result.has(id) == not found.is_empty() }
  }

  puzzle.in_order().filter(id => has_loose_number(puzzle, id))
}

fn has_loose_number(puzzle: Puzzle, id: Id) -> Bool {
  claim if puzzle.entries.get(id) is some(entry) and loose_numbers(puzzle, entry) returns found {
    result == not found.is_empty()
  }

  not loose_numbers(puzzle, puzzle.entry(id)).is_empty()
}

// The clues with a loose number whose place has been moved in `after`.
pub fn left_behind(before: Puzzle, after: Puzzle) -> List<Id> {
  claim every id, entry in before.entries {
    if loose_numbers(before, entry) returns found {
      result.has(id) == any loose in found { loose.is_left_behind(before, after) }
    }
  }

  before.in_order().filter(id => has_number_left_behind(before, after, id))
}

fn has_number_left_behind(before: Puzzle, after: Puzzle, id: Id) -> Bool {
  claim if before.entries.get(id) is some(entry) and loose_numbers(before, entry) returns found {
    result == any loose in found { loose.is_left_behind(before, after) }
  }

  loose_numbers(before, before.entry(id)).any(loose => loose.is_left_behind(before, after))
}

fn LooseNumber.is_left_behind(self, before: Puzzle, after: Puzzle) -> Bool {
  // One that isn't still leads to each part that it did.
  claim every id, entry in before.entries {
    every index, place in entry.places {
      if not result and @citation.fits(place) {
        after.find_place(Part { id, index }) is some(now) and @citation.fits(now)
      }
    }
  }

  // One that is has the number of a part that moves.
  claim if result {
    any part: Part {
      before.find_place(part) is some(place)
        and place.number == @citation.number
        and after.find_place(part) != place
    }
  }

  Direction.all.any(direction => {
    place = Place { number: @citation.number, direction }
    @may_mean(place) and before.at(place) is some(part) and after.find_place(part) != place
  })
}

// Turns a loose number into this mention. A plural keeps its "s".
pub fn linked(clue: [Piece], loose: LooseNumber, mention: Piece) -> List<Piece> {
  require mention.needed() is not none

  // It draws that one arrow, and loses no other arrow, no gap and no mark.
  claim every piece: Piece {
    piece is :words(_) or result.has(piece) == (piece == mention or clue.has(piece))
  }

  // Even a repeated one is kept, and the new mention is in the number's place among them.
  claim if joined(clue) returns pieces {
    besides_words(result)
      == besides_words(pieces[..loose.piece]) + [mention] + besides_words(pieces[loose.piece + 1..])
  }

  spliced(joined(clue), loose, without_plural_s(loose.text).size, mention)
}

// Marks a loose number as only a number.
pub fn marked(clue: [Piece], loose: LooseNumber) -> List<Piece> {
  claim reading(result) == reading(clue)

  // The arrows, and what's reachable, depend on nothing else in a clue.
  claim every piece: Piece {
    if piece is :mention(_) | :part(_) | :gap(_) { result.has(piece) == clue.has(piece) }
  }

  pieces = joined(clue)
  :words(words) = pieces[loose.piece] else panic("it was found in this clue")
  number = words[loose.start..words.bytes.skip(loose.start, digits)]
  spliced(pieces, loose, number.size, :only_number(number))
}

// Puts a piece in place of the first `size` bytes of a loose number.
fn spliced(clue: [Piece], loose: LooseNumber, size: Int, piece: Piece) -> List<Piece> {
  :words(words) = clue[loose.piece] else panic("it was found in this clue")
  parts: List<Piece> = [:words(words[..loose.start]), piece, :words(words[loose.start + size..])]
  clue[..loose.piece] + parts.filter(part => part != :words("")) + clue[loose.piece + 1..]
}

fn singular(number: Str) -> Str {
  if number.lower_ascii().ends_with("acrosses") { return number[..number.size - 2] }
  without_plural_s(number)
}

// Only the "s" of "5s", "5 downs" or "5 acrosses" stays beside a mention.
fn without_plural_s(number: Str) -> Str {
  lower = number.lower_ascii()
  is_plural = lower.ends_with("s") and not lower.ends_with("across")
  if is_plural { number[..number.size - 1] } else { number }
}

// The number that begins here, with its direction and its plural's ending if it has them.
fn number_at(words: Str, start: Int) -> Str? {
  text = try spelling_at(words, start)
  end = words.bytes.skip(start, digits)
  if joins_digits(words, start - 1) or joins_digits(words, end) { none } else { text }
}

// The same, even if it may be one end of 1,000 or the like.
fn spelling_at(words: Str, start: Int) -> Str? {
  if not digits.has(words[start]) or runs_on(words[..start].char_list().reversed()) { return none }
  end = words.bytes.skip(start, digits)
  rest = words[end..].lower_ascii()
  ending = try endings.first_where(
    it => rest.strip_prefix(it) is some(after) and not runs_on(after.char_list())
  )
  words[start..end + ending.size]
}

// Whether this is the middle of 3.15, 3:15 or 1,000. The comma in 2,4 is between two references.
fn joins_digits(words: Str, at: Int) -> Bool {
  if not (0 < at < words.size and digits.has(words[at - 1])) { return false }
  following = words.bytes.skip(at + 1, digits) - (at + 1)
  match words[at] {
    '.' | ':' => following > 0
    ',' => following == 3
    else => false
  }
}

// Whether the characters beside a number make it part of something longer, as in M4, 3rd or £5.
fn runs_on(beside: [Char]) -> Bool {
  beside is [first, ..] and (unicode.is_word_char(first) or first is '£' | '$' | '€' | '%')
}
