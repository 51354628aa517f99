// What a pasted line has after its numbers: a wording, and perhaps lengths and an answer.
import ../clue { Id, Piece, joined }
import ../lengths { has_typed_lengths, last_pasted_lengths, lengths_of }
import ../notation { read_answer }
import ../puzzle { Entry, Puzzle }
import ./linking { read_wording }

// Ordinary lengths give an answer, which is "?????" if none follows them. Those in another style
// stay in the clue as words.
pub data Body { wording: Text, answer: Text = "", other_lengths: Text = "" }

pub data BadBody { problem: Text }

pub fn Body.has_lengths(self) -> Bool { not @answer.is_empty() or not @other_lengths.is_empty() }

// It fails if an answer can't be told from the clue, since that would be copied with the clue.
pub fn read_body(text: Str) -> Body {
  found = last_pasted_lengths(text) else return Body { wording: text }
  ending = found.after.trim()
  if found.style is :ordinary(unknown_answer) {
    answer = if ending.is_empty() { unknown_answer } else { read_answer(ending) }
    if lengths_of(answer) != lengths_of(unknown_answer) {
      fail BadBody { problem: "ends with “{ending}”, which isn’t an answer that fits {found.text}" }
    }

    return Body { wording: found.before.trim(), answer }
  }

  if not ending.is_empty() {
    fail BadBody {
      problem: "has “{ending}” after {found.text}, which can’t be read as its lengths",
    }
  }

  if found.earlier_ordinary() is some(earlier) {
    fail BadBody { problem: "has {found.text} after its lengths, {earlier.text}" }
  }

  Body { wording: found.before, other_lengths: found.text }
}

// The clue for this entry, which has been given the body's answer.
pub fn Body.clue(self, puzzle: Puzzle, id: Id) -> List<Piece> {
  entry = Entry { ..puzzle.entry(id), clue: read_wording(puzzle, id, @wording) }

  // A clue that itself ends as its lengths do needs them after it, or that ending would pass for
  // them.
  ending = if has_typed_lengths(entry) { " {lengths_of(@answer)}" } else { @other_lengths }
  joined(entry.clue + [Piece.words(ending)])
}
