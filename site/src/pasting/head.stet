// The numbers that begin a pasted line.
import unicode
import ../citation { Citation, begins_with_separator, parse_direction }
import ../place { Direction, Place }

// A later number that has no direction of its own, or of its See line's, takes `otherwise`.
pub data Head { first: Place, later: List<Citation> = [], otherwise: Direction }

pub fn Head.later_places(self) -> List<Place> {
  @later.map(it => Place { number: it.number, direction: it.direction else @otherwise })
}

// Reads "1", "1a.", "1,5", "1, 5 down", "1/5dn" and the like, and returns the rest of the line too.
pub fn read_head(line: Str, section: Direction?) -> (Head, Str)? {
  (opening, after_opening) = try read_number(line)
  first = Place { number: opening.number, direction: opening.direction else try section }
  var head = Head { first, otherwise: section else first.direction }, rest = after_opening
  while begins_with_separator(rest) {
    (citation, after) = try read_later_number(rest[1..].trim_start())
    head.later.push(citation)
    rest = after
  }

  if ends_head(rest) { (head, rest.trim_prefix(".").trim_start()) } else { none }
}

fn read_number(text: Str) -> (Citation, Str)? {
  (word, rest) = split_word(text)
  (try parse_padded(word), rest)
}

// A word that's set off from the number is the clue's first, unless it's a direction in lower case.
fn read_later_number(text: Str) -> (Citation, Str)? {
  (citation, after) = try read_number(text)
  (word, rest) = split_word(after.trim_prefix(" "))
  goes_on = begins_with_separator(rest) and read_number(rest[1..].trim_start()) is not none
  if citation.direction is not none or not (goes_on or ends_head(rest)) { return (citation, after) }
  direction = parse_direction(word) else return (citation, after)
  (Citation { ..citation, direction }, rest)
}

fn split_word(text: Str) -> (Str, Str) {
  unicode.split_prefix_where(text, c => not (c is ' ' | ',' | '/' | '.'))
}

fn ends_head(rest: Str) -> Bool { rest.trim_prefix(".").bytes is [] | [' ', ..] }

// Outside its clues, a list may number its places 01, 02 and so on.
pub fn parse_padded(text: Str) -> Citation? {
  Citation.parse(unicode.split_prefix_where(text, c => c == '0').1)
}
