// What Undo and Redo would do, and the typing that's under way. The puzzle itself is kept in the
// browser's storage, so each call is given it.
import extra/undo { History }
import ./field { Field }
import ./puzzle { Puzzle }

// A field shows what's being typed in it, and not the tidied text that the puzzle keeps. All that
// typing is one step to undo.
pub data Typing { field: Field, text: Text, is_recorded: Bool }

pub type Edits { history: History<Puzzle>, pub readonly typing: Typing? = none }
  claim @history.max_steps == 300
  claim if @typing is some(typing) and typing.is_recorded {
    @history.can_undo() and not @history.can_redo()
  }

pub fn Edits.new() -> Edits {
  claim not result.can_undo() and not result.can_redo() and result.typing is none

  Edits { history: History<Puzzle>.new(max_steps: 300) }
}

pub fn Edits.can_undo(self) -> Bool { @history.can_undo() }

pub fn Edits.can_redo(self) -> Bool { @history.can_redo() }

// Makes a change one step to undo. Typed text goes, since the numbers in it may no longer be right.
pub fn Edits.record(edit self, before: Puzzle) {
  // Whatever the change was, Undo brings back the whole puzzle, with every mention.
  claim every after: Puzzle { undone(self, after) == before }
  claim not @can_redo() and @typing is none

  @history.record(before)
  @typing = none
}

pub fn Edits.record_typing(edit self, field: Field, text: Str, before: Puzzle, after: Puzzle) {
  // The first keystroke that changes a field makes a step, and the later ones join it.
  spec goes_on = old @typing is some(earlier) and earlier.field == field and earlier.is_recorded
  claim if goes_on or after == before {
    identical(@history, old @history)
  } else {
    every later: Puzzle { undone(self, later) == before }
  }

  claim @typing == Typing { field, text, is_recorded: goes_on or after != before }

  was_recorded = @typing is some(typing) and typing.field == field and typing.is_recorded
  is_changed = after != before
  if is_changed and not was_recorded { @history.record(before) }
  @typing = Typing { field, text, is_recorded: was_recorded or is_changed }
}

pub fn Edits.finish_typing(edit self) {
  claim identical(@history, old @history) and @typing is none

  @typing = none
}

// Returns false if there's nothing to undo.
pub fn Edits.undo(edit self, edit puzzle: Puzzle) -> Bool {
  claim result == old @can_undo()
  claim if result { redone(self, puzzle) == old puzzle and @typing is none }
  claim if not result { identical(self, old self) and identical(puzzle, old puzzle) }

  if not @history.undo(edit puzzle) { return false }
  @typing = none
  true
}

// Returns false if there's nothing to redo.
pub fn Edits.redo(edit self, edit puzzle: Puzzle) -> Bool {
  claim result == old @can_redo()
  claim if result { undone(self, puzzle) == old puzzle and @typing is none }
  claim if not result { identical(self, old self) and identical(puzzle, old puzzle) }

  if not @history.redo(edit puzzle) { return false }
  @typing = none
  true
}

// What Undo would leave. This is for claims, which can't make a call that edits.
fn undone(take edits: Edits, take puzzle: Puzzle) -> Puzzle? {
  claim never panics

  if edits.undo(edit puzzle) { puzzle } else { none }
}

fn redone(take edits: Edits, take puzzle: Puzzle) -> Puzzle? {
  claim never panics

  if edits.redo(edit puzzle) { puzzle } else { none }
}
