// A clue as the setter types it. Whatever is in square brackets is a mention: [5a], [5 across], [5]
// or [HONEY]. One that names no entry, or more than one, is a gap, which is written [?HONEY].
// An entry with several places is written [4a,16d], and one of those alone is just that part.
// A number that's marked as only a number is written [=11].
// A "[" that's only a character is written [[] wherever a later "]" would pair up with it.
import unicode
import ./citation { Citation, all_fit, parse_citations }
import ./clue { Digits, Piece, digit_edges, joined }
import ./puzzle { Puzzle }

pub fn write_clue(puzzle: Puzzle, clue: [Piece]) -> Text {
  joined(clue).map(piece => write_piece(puzzle, piece)).join("")
}

pub fn write_piece(puzzle: Puzzle, piece: Piece) -> Text {
  match piece {
    :words(words) => escaped(words)
    :mention(id) => "[{puzzle.entry(id).short_places()}]"
    :part(part) => "[{puzzle.place(part).short()}]"
    :gap(reminder) => "[?{without_brackets(reminder)}]"
    :only_number(digits) => "[={digits}]"
  }
}

fn escaped(words: Str) -> Text {
  var source = ""
  for i, chunk in words.split('[').list() {
    if i > 0 {
      source.add(if chunk.has(']') { "[[]" } else { "[" })
    }

    source.add(chunk)
  }

  source
}

fn without_brackets(text: Str) -> Text { text.replace("[", "").replace("]", "") }

// In a pasted clue, brackets that would make a gap are only words, and so is [[].
pub fn read_clue(puzzle: Puzzle, source: Str, is_pasted: Bool = false) -> List<Piece> {
  var clue = List<Piece>(), words = ""
  for i, chunk in source.split('[').list() {
    (inside, after) = chunk.cut(']')
    if i == 0 {
      words = chunk
    } else if is_pasted and read_bracket(puzzle, inside) is :gap(_) {
      words.add("[{chunk}")
    } else if words.ends_with("[") and chunk.strip_prefix("]") is some(rest) {
      words.add(rest)
    } else if after is some(rest) {
      if not words.is_empty() { clue.push(:words(words)) }
      clue.push(read_bracket(puzzle, inside))
      words = rest
    } else {
      words.add("[{chunk}")
    }
  }

  if not words.is_empty() { clue.push(:words(words)) }
  without_stale_marks(clue)
}

// A digit that's typed against a marked number makes it another number, which isn't marked.
fn without_stale_marks(clue: [Piece]) -> List<Piece> {
  joined(List.filled_by(clue.size, i => {
    :only_number(digits) = clue[i] else return copy clue[i]
    runs_back = i > 0 and clue[i - 1].needed() is none and digit_edges(clue[i - 1]).1
    runs_on = clue.get(i + 1) is some(next) and next.needed() is none and digit_edges(next).0
    if runs_back or runs_on { Piece.words(digits) } else { Piece.only_number(digits) }
  }))
}

fn read_bracket(puzzle: Puzzle, inside: Str) -> Piece {
  if inside.strip_prefix("?") is some(reminder) { return :gap(reminder) }
  if inside.strip_prefix("=") is some(number) and Digits.of(number) is some(digits) {
    return :only_number(digits)
  }

  if mentions_named(puzzle, inside) is [mention] { mention } else { :gap(inside) }
}

// Each entry or part that this name could mean. An answer may look like a list, as 24/7 does.
pub fn mentions_named(puzzle: Puzzle, name: Str) -> List<Piece> {
  if name.is_blank() { return [] }
  if parse_citations(name) is some(citations) {
    firsts = puzzle.fitting(citations[0])
    if citations.size == 1 { return firsts.map(part => puzzle.mention_of(part)) }
    wholes =
      firsts.filter(part => part.index == 0 and all_fit(citations, puzzle.entry(part.id).places))
    if not wholes.is_empty() { return wholes.map(part => Piece.mention(part.id)) }
  }

  answer = with_hyphens(name.trim())
  ids = puzzle.in_order()
    .filter(id => unicode.equals_no_case(with_hyphens(puzzle.entry(id).answer), answer))
  ids.map(id => Piece.mention(id))
}

// An answer is kept in capitals. It has no square brackets, since a gap may have to quote it.
pub fn read_answer(typed: Str) -> Text {
  unicode.words(unicode.upper(without_brackets(typed))).join(" ")
}

// In an answer, or in pasted lengths, an en dash counts as a hyphen.
pub fn with_hyphens(text: Str) -> Text { text.replace("–", "-") }
