// A place as a clue gives it, and the ways that it can be written there.
import unicode
import ./place { Direction, Number, Place }

// The words for a direction. It can be written as its letter too, but that's read in fewer
// settings, since the "a" of "4 a day" isn't one.
pub data DirectionWord { text: Text, direction: Direction, is_plural: Bool = false }

pub const direction_words: List<DirectionWord> = [
  DirectionWord { text: "across", direction: :across },
  DirectionWord { text: "ac", direction: :across },
  DirectionWord { text: "acrosses", direction: :across, is_plural: true },
  DirectionWord { text: "down", direction: :down },
  DirectionWord { text: "dn", direction: :down },
  DirectionWord { text: "downs", direction: :down, is_plural: true },
]

// By custom, the direction is left out when the number is enough.
pub data Citation { number: Number, direction: Direction? = none }

pub fn Citation.fits(self, place: Place) -> Bool {
  @number == place.number and (@direction is none or @direction == place.direction)
}

pub fn Citation.printed(self) -> Text {
  if @direction is some(direction) { "{@number} {direction.name}" } else { "{@number}" }
}

// Reads "12", "12a", "12ac", "12 Across", "12-down" and the like.
pub fn Citation.parse(text: Str) -> Citation? {
  (digits, rest) = unicode.split_prefix_where(text.trim(), c => c.is_digit())
  number = try parse_number(digits)
  word = rest.trim().trim_prefix("-").lower_ascii()
  if word.is_empty() { return Citation { number } }
  direction = Direction.all.first_where(it => word == it.letter) else try parse_direction(word)
  Citation { number, direction }
}

// "007" is only a word.
pub fn parse_number(digits: Str) -> Number? {
  if digits.starts_with("0") { none } else { Number.of(try digits.to_int()) }
}

// Reads a word for a direction, in lower case and in the singular.
pub fn parse_direction(word: Str) -> Direction? {
  direction_words.first_where(it => it.text == word and not it.is_plural)?.direction
}

// Reads one citation, or several such as "4,16", "4a, 16d" or "4/16".
pub fn parse_citations(text: Str) -> List<Citation>? {
  var citations = List<Citation>()
  for item in text.replace("/", ",").split(',') { citations.push(try Citation.parse(item)) }

  citations
}

// Whether these citations give all of these places, in order.
pub fn all_fit(citations: [Citation], places: [Place]) -> Bool {
  citations.size == places.size and every i, citation in citations { citation.fits(places[i]) }
}

// Whether this text begins with what can come between two places of a list.
pub fn begins_with_separator(text: Str) -> Bool { text.bytes is [',' | '/', ..] }
