// The puzzle that's being worked on, with its history and the entry that's open.
import storage
import extra/undo { History }
import widgets/toasts
import ./clue { Id }
import ./layout { arrange }
import ./puzzle { Puzzle }
import ./reach { hanging_on, solving_steps }
import ./sample { sample }

pub type Field = title | answer(Id) | clue(Id)

// A field shows what's being typed in it, and not the tidied text that the puzzle keeps. All that
// typing is one step to undo.
data Typing { field: Field, text: Text, is_recorded: Bool }

live saved = storage.slot("puzzle", sample(), on.outside_change: forget_history())
var history = History<Puzzle>.new(max_steps: 300)
var typing: Typing? = none

// This outlasts a deletion, so that Undo opens the entry again.
var last_selected: Id? = none

pub live puzzle = @saved.value
pub live steps = solving_steps(@puzzle)

pub live hanging = Map.of(@puzzle.entries.keys(), id => (id, hanging_on(@puzzle, id)))
pub live layout = arrange(@puzzle, @steps)

pub live selected = if @last_selected is some(id) and @puzzle.entries.has(id) {
  some(id)
} else {
  none
}

pub live hanging_on_selected: List<Id> = if @selected is some(id) { @hanging[id] } else { [] }
pub live can_undo = @history.can_undo()
pub live can_redo = @history.can_redo()
pub live is_unreadable = @saved.is_unreadable

pub fn select(id: Id?) {
  finish_typing()
  @last_selected = id
}

// Makes a change as one step to undo.
pub fn change(make_change: fn(edit Puzzle)) {
  var next = copy @puzzle
  make_change(edit next)
  if next == @puzzle { return }
  @history.record(@puzzle)
  keep(next)
}

pub fn type_in(field: Field, text: Str, make_change: fn(edit Puzzle)) {
  was_recorded = @typing is some(typing) and typing.field == field and typing.is_recorded
  var next = copy @puzzle
  make_change(edit next)
  is_changed = next != @puzzle
  if is_changed and not was_recorded { @history.record(@puzzle) }
  keep(next)
  @typing = Typing { field, text, is_recorded: was_recorded or is_changed }
}

pub live typed =
  Map.of_pairs(if @typing is some(typing) { [(typing.field, typing.text)] } else { [] })

pub fn finish_typing() { @typing = none }

pub fn undo() {
  var next = copy @puzzle
  if @history.undo(edit next) { keep(next) }
}

pub fn redo() {
  var next = copy @puzzle
  if @history.redo(edit next) { keep(next) }
}

// Says what the latest change did. The offer ends at the next change, which it would undo instead.
pub action offer_undo(message: Text) {
  restart if running

  if await toasts.show_with_button(message, "Undo that") { undo() }
}

// Typed text goes with any other change, since the numbers in it may no longer be right.
fn keep(next: Puzzle) {
  @saved.set(next)
  finish_typing()
  offer_undo.stop()
}

// Another tab has changed the puzzle, and Undo mustn't erase its work.
fn forget_history() {
  @history.clear()
  finish_typing()
  offer_undo.stop()
}
