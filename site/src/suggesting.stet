// The entries and parts that are offered while a mention is being typed, and what picking one does.
import unicode
import widgets/combobox
import ./clue { Id, Piece }
import ./notation { mentions_named, with_hyphens }
import ./puzzle { Puzzle }

// A picked mention goes between `before` and `after`. Tab and Enter pick the first.
pub data Suggestions { before: Text, mentions: List<Piece>, after: Text }

pub fn suggest(puzzle: Puzzle, own: Id, source: Str, caret: Int) -> Suggestions? {
  typed = try combobox.word_at(source, caret, "[")

  // A pick replaces all that's in the brackets, so it has to match the part after the caret too.
  (ending, after) = rest_of_bracket(typed.after)
  mentions = mentions_beginning(puzzle, own, typed.word + ending)
  Suggestions { before: typed.before, mentions, after }
}

// Whatever is named in full comes first. Only then is a clue offered its own entry.
fn mentions_beginning(puzzle: Puzzle, own: Id, start: Str) -> List<Piece> {
  (lower, upper) = (start.lower_ascii(), unicode.upper(with_hyphens(start)))
  var begun = List<Piece>()
  for id in puzzle.in_order().filter(it => it != own) {
    entry = puzzle.entry(id)
    parts = entry.parts(id).filter(part => puzzle.place(part).short().starts_with(lower))
    numbers = entry.places.map(place => "{place.number}").join(",")
    is_listed = numbers.starts_with(lower) or entry.short_places().starts_with(lower)
    if is_listed or not parts.is_empty() or with_hyphens(entry.answer).starts_with(upper) {
      begun.push(:mention(id))
    }

    if entry.places.size > 1 { begun.append(parts.map(part => Piece.part(part))) }
  }

  named = mentions_named(puzzle, start)
  named + begun.filter(mention => not named.has(mention))
}

// Splits the text after the caret at the bracket that closes this mention, if there is one.
fn rest_of_bracket(rest: Str) -> (Str, Str) {
  (inside, some(after)) = rest.cut(']') else return ("", rest)
  if inside.has('[') { ("", rest) } else { (inside, after) }
}
