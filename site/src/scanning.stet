// The one scan of a clue's words for numbers that are written as a place might be.
import unicode
import ./citation { Citation, begins_with_separator, direction_words, parse_number }
import ./lengths { split_typed_lengths }
import ./place { Direction }
import ./puzzle { Entry }

// Where a number, or a list of them, is written: these bytes of the joined clue's piece `piece`.
pub data Span { piece: Int, start: Int, end: Int, is_plural: Bool }

pub data WrittenNumber {
  span: Span,
  text: Text,
  citation: Citation,
  has_digits_before: Bool,  // It is the 15 of 3.15, or the 100 of 1,100.
  has_digits_after: Bool,   // It is the 3 of 3.15, or the 1 of 1,100.
  continues_list: Bool,     // Only a separator comes between it and a singular number before it.
}

// What may come after a number's digits, in lower case.
data Ending { text: Text, direction: Direction? = none, is_plural: Bool = false }

const endings = all_endings()

fn all_endings() -> List<Ending> {
  var all = Direction.all.map(direction => Ending { text: direction.letter, direction })
  for word in direction_words {
    (direction, is_plural) = (word.direction, word.is_plural)
    for joint in [" ", "-", ""] {
      all.push(Ending { text: joint + word.text, direction, is_plural })
    }
  }

  // The empty one is last, since it fits "5 down" too.
  all + [Ending { text: "s", is_plural: true }, Ending { text: "" }]
}

pub const digits = ascii_set("0123456789")

// They come in order, and leave out any lengths that were typed at the clue's end.
pub fn written_numbers(entry: Entry) -> List<WrittenNumber> {
  var found = List<WrittenNumber>()
  for i, piece in split_typed_lengths(entry).0 {
    :words(words) = piece else continue
    var next_in_list: Int? = none
    for start in 0..words.size {
      (span, citation) = number_at(words, i, start) else continue
      found.push(WrittenNumber {
        span,
        text: words[start..span.end],
        citation,
        has_digits_before: joins_digits(words, start - 1),
        has_digits_after: joins_digits(words, span.end),
        continues_list: next_in_list == start,
      })

      next_in_list = if span.is_plural { none } else { after_separator(words, span.end) }
    }
  }

  found
}

// The number that begins here, with its direction and its plural's ending if it has them.
fn number_at(words: Str, piece: Int, start: Int) -> (Span, Citation)? {
  if not digits.has(words[start]) or runs_on(words[..start].char_list().reversed()) { return none }
  end = words.bytes.skip(start, digits)
  number = try parse_number(words[start..end])
  rest = words[end..].lower_ascii()
  ending = try endings.first_where(
    it => rest.strip_prefix(it.text) is some(after) and not runs_on(after.char_list())
  )
  (
    Span { piece, start, end: end + ending.text.size, is_plural: ending.is_plural },
    Citation { number, direction: ending.direction },
  )
}

// Where a list would go on, if there's a separator here.
fn after_separator(words: Str, at: Int) -> Int? {
  if not begins_with_separator(words[at..]) { return none }
  words.size - words[at + 1..].trim_start().size
}

// Whether this is the middle of 3.15, 3:15 or 1,000. The comma in 2,4 is between two references.
fn joins_digits(words: Str, at: Int) -> Bool {
  if not (0 < at < words.size and digits.has(words[at - 1])) { return false }
  following = words.bytes.skip(at + 1, digits) - (at + 1)
  match words[at] {
    '.' | ':' => following > 0
    ',' => following == 3
    else => false
  }
}

// Whether the characters beside a number make it part of something longer, as in M4, 3rd or £5.
fn runs_on(beside: [Char]) -> Bool {
  beside is [first, ..] and (unicode.is_word_char(first) or first is '£' | '$' | '€' | '%')
}
