// The entries that are offered while a mention is being typed, and what picking one does.
import unicode
import widgets/combobox
import ./clue { Id }
import ./notation { entries_named }
import ./puzzle { Puzzle }

// A picked entry's mention goes between `before` and `after`. Tab and Enter pick the first.
pub data Suggestions { before: Text, entries: List<Id>, after: Text }

pub fn suggest(puzzle: Puzzle, own: Id, source: Str, caret: Int) -> Suggestions? {
  typed = try combobox.word_at(source, caret, "[")

  // A pick replaces all that's in the brackets, so it has to match the part after the caret too.
  (ending, after) = rest_of_bracket(typed.after)
  entries = entries_beginning(puzzle, own, typed.word + ending)
  Suggestions { before: typed.before, entries, after }
}

// An entry that's named in full comes first. Only then is a clue offered its own entry.
fn entries_beginning(puzzle: Puzzle, own: Id, start: Str) -> List<Id> {
  named = entries_named(puzzle, start)
  begun = puzzle.in_order().filter(id => {
    entry = puzzle.entry(id)
    entry.short_places().starts_with(start.lower_ascii())
      or entry.answer.starts_with(unicode.upper(start))
  })

  named + begun.filter(id => id != own and not named.has(id))
}

// Splits the text after the caret at the bracket that closes this mention, if there is one.
fn rest_of_bracket(rest: Str) -> (Str, Str) {
  (inside, some(after)) = rest.cut(']') else return ("", rest)
  if inside.has('[') { ("", rest) } else { (inside, after) }
}
