// The entries that are offered while a mention is being typed, and what picking one does.
import unicode
import widgets/combobox
import ./clue { Id }
import ./puzzle { Puzzle }

// A picked entry's mention goes between `before` and `after`. Tab and Enter pick the first.
pub data Suggestions { before: Text, entries: List<Id>, after: Text }

pub fn suggest(puzzle: Puzzle, own: Id, source: Str, caret: Int) -> Suggestions? {
  typed = try combobox.word_at(source, caret, "[")
  entries = entries_beginning(puzzle, typed.word).filter(other => other != own)
  Suggestions { before: typed.before, entries, after: after_bracket(typed.after) }
}

fn entries_beginning(puzzle: Puzzle, start: Str) -> List<Id> {
  matches = puzzle.in_order().filter(id => {
    entry = puzzle.entry(id)
    entry.label.short().starts_with(start.lower_ascii())
      or entry.answer.starts_with(unicode.upper(start))
  })

  // Enter picks the first, so an exact match has to come before the longer ones.
  matches.sorted_by(id => {
    entry = puzzle.entry(id)
    entry.label.number != start.to_int() and entry.name() != unicode.upper(start)
  })
}

// If the caret was inside an earlier mention, the new one replaces all of that.
fn after_bracket(rest: Str) -> Str {
  (inside, after) = rest.cut(']')
  if inside.has('[') { rest } else { after else rest }
}
