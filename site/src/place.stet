// A place in the grid's numbering, and the ways that a clue can name it.
import json { Json }
import unicode

pub const max_number = 999

pub type Number = Int where 1 <= it <= max_number, "Use a number from 1 to 999."

pub table Direction | letter: Str | heading: Str {
  across            | "a"         | "Across"
  down              | "d"         | "Down"
}

Direction is Json

pub data Place { number: Number, direction: Direction }
Place is Json

pub fn Place.long(self) -> Text { "{@number} {@direction.name}" }

pub fn Place.short(self) -> Text { "{@number}{@direction.letter}" }

pub const max_places = 12

// Where an answer's parts are, in the order that it runs.
pub type Places = List<Place> where 1 <= it.size <= max_places

// A place as a clue gives it. By custom, the direction is left out when the number is enough.
pub data Citation { number: Number, direction: Direction? = none }

pub fn Citation.fits(self, place: Place) -> Bool {
  @number == place.number and (@direction is none or @direction == place.direction)
}

pub fn Citation.printed(self) -> Text {
  if @direction is some(direction) { "{@number} {direction.name}" } else { "{@number}" }
}

// Reads "12", "12a", "12ac", "12 Across", "12-down" and the like. "007" is only a word.
pub fn Citation.parse(text: Str) -> Citation? {
  (digits, rest) = unicode.split_prefix_where(text.trim(), c => c.is_digit())
  if digits.starts_with("0") { return none }
  number = try Number.of(try digits.to_int())
  match rest.trim().trim_prefix("-").lower_ascii() {
    "" => Citation { number }
    "a" | "ac" | "across" => Citation { number, direction: Direction.across }
    "d" | "dn" | "down" => Citation { number, direction: Direction.down }
    else => none
  }
}

// Reads one citation, or several such as "4,16", "4a, 16d" or "4/16".
pub fn parse_citations(text: Str) -> List<Citation>? {
  var citations = List<Citation>()
  for item in text.replace("/", ",").split(',') { citations.push(try Citation.parse(item)) }

  citations
}

// Whether these citations give all of these places, in order.
pub fn all_fit(citations: [Citation], places: [Place]) -> Bool {
  citations.size == places.size and every i, citation in citations { citation.fits(places[i]) }
}

// Whether this text begins with what can come between two places of a list.
pub fn begins_with_separator(text: Str) -> Bool { text.bytes is [',' | '/', ..] }
