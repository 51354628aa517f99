// All that counts as lengths, such as the "(3,5)" after a clue: those that an answer has, those
// that the setter has typed at the end of its clue, and those in a pasted line.
import unicode
import ./clue { Piece, joined, reading }
import ./notation { with_hyphens }
import ./puzzle { Entry }

// The lengths of an answer's words, as in "(3,5)" or "(4-2)". It's empty until there's an answer.
pub fn lengths_of(answer: Str) -> Text {
  words = unicode.words(with_hyphens(answer))
    .map(word => hyphenated_lengths(word))
    .filter(it => not it.is_empty())
  if words.is_empty() { "" } else { "({words.join(",")})" }
}

fn hyphenated_lengths(word: Str) -> Text {
  lengths = word.split('-').list().map(run => run.char_list().count(c => fills_a_square(c)))
  lengths.filter(length => length > 0).map(length => "{length}").join("-")
}

// A question mark stands for a letter that isn't known yet.
fn fills_a_square(c: Char) -> Bool { c == '?' or unicode.is_letter(c) or unicode.is_digit(c) }

// Whether the setter has ended the clue with just the lengths that would be printed after it.
pub fn has_typed_lengths(entry: Entry) -> Bool {
  var ending = ""
  for piece in entry.clue {
    match piece {
      :words(words) => ending.add(words)
      :only_number(digits) => ending.add(digits)
      :mention(_) | :part(_) | :gap(_) => ending.clear()
    }
  }

  lengths = lengths_of(entry.answer)
  not lengths.is_empty() and unicode.trim(ending).ends_with(lengths)
}

// The joined clue, in two: its wording, and any lengths that were typed at its end.
pub fn split_typed_lengths(entry: Entry) -> (List<Piece>, List<Piece>) {
  claim reading(result.0 + result.1) == reading(entry.clue)
  claim every piece: Piece {
    piece is :words(_) or (result.0 + result.1).has(piece) == entry.clue.has(piece)
  }

  pieces = joined(entry.clue)
  if not has_typed_lengths(entry) { return (pieces, []) }
  for at, piece in reverse pieces {
    :words(words) = piece else continue
    start = words.bytes.find_last('(') else continue
    return (
      pieces[..at] + [Piece.words(words[..start])],
      [Piece.words(words[start..])] + pieces[at + 1..],
    )
  }

  panic("lengths begin with a parenthesis")
}

// What the page prints after the clue.
pub fn added_lengths(entry: Entry) -> Text {
  if has_typed_lengths(entry) { "" } else { lengths_of(entry.answer) }
}

// A longer one in parentheses is a year or the like, and is left in the clue.
type WordLength = Int where 1 <= it <= 50

// Ordinary lengths are those that the page could print itself, as it would for their
// `unknown_answer` of question marks. Those in another style, such as (8, 2 words), can't be
// checked against an answer.
pub type Style = ordinary(unknown_answer: Text) | other

// Lengths in a pasted line, with the text on each side: "Idle worker ", "(5)" and " DRONE".
pub data PastedLengths { before: Text, text: Text, after: Text, style: Style }

// Finds the last parentheses that begin with the length of a word.
pub fn last_pasted_lengths(line: Str) -> PastedLengths? {
  for at in reverse 0..line.size {
    if line[at] != '(' { continue }
    (inside, some(after)) = line[at + 1..].cut(')') else continue
    (digits, _) = unicode.split_prefix_where(inside.trim(), c => c.is_digit())
    if digits.to_int() is some(length) and WordLength.of(length) is not none {
      return PastedLengths {
        before: line[..at],
        text: "({inside})",
        after,
        style: style_of(inside),
      }
    }
  }

  none
}

// Finds the last ordinary lengths that come before these.
pub fn PastedLengths.earlier_ordinary(self) -> PastedLengths? {
  var earlier = try last_pasted_lengths(@before)
  while earlier.style == :other { earlier = try last_pasted_lengths(earlier.before) }
  earlier
}

fn style_of(inside: Str) -> Style {
  var words = List<Text>()
  for word in with_hyphens(inside).split(',') {
    var runs = List<Text>()
    for digits in word.split('-') {
      runs.push("?".repeat(ordinary_length(digits.trim()) else return :other))
    }

    words.push(runs.join("-"))
  }

  :ordinary(words.join(" "))
}

fn ordinary_length(digits: Str) -> WordLength? {
  if digits.starts_with("0") { none } else { WordLength.of(try digits.to_int()) }
}
