// The puzzle that's being worked on, with its history.
import storage
import widgets/toasts
import ./edits { Edits }
import ./field { Field }
import ./layout { arrange }
import ./puzzle { Puzzle }
import ./reach { hanging_on, solving_steps }
import ./sample { sample }

live saved = storage.slot("puzzle", sample(), on.outside_change: forget_history())
var history = Edits()

pub live puzzle = @saved.value
pub live steps = solving_steps(@puzzle)

pub live hanging = Map.of(@puzzle.entries.keys(), id => (id, hanging_on(@puzzle, id)))
pub live layout = arrange(@puzzle, @steps)

pub live can_undo = @history.can_undo()
pub live can_redo = @history.can_redo()
pub live is_unreadable = @saved.is_unreadable

// Makes a change as one step to undo.
pub fn change(make_change: fn(edit Puzzle)) {
  var next = copy @puzzle
  make_change(edit next)
  if next == @puzzle { return }
  @history.record(@puzzle)
  keep(next)
}

pub fn type_in(field: Field, text: Str) {
  var next = copy @puzzle
  field.write(edit next, text)
  @history.record_typing(field, text, @puzzle, next)
  keep(next)
}

pub live typed =
  Map.of_pairs(if @history.typing is some(typing) { [(typing.field, typing.text)] } else { [] })

pub fn finish_typing() { @history.finish_typing() }

pub fn undo() {
  var next = copy @puzzle
  if @history.undo(edit next) { keep(next) }
}

pub fn redo() {
  var next = copy @puzzle
  if @history.redo(edit next) { keep(next) }
}

// Says what the latest change did. The offer ends at the next change, which it would undo instead.
pub action offer_undo(message: Text) {
  restart if running

  if @can_undo and await toasts.show_with_button(message, "Undo that") { undo() }
}

// A tab that was asleep may have missed another's work, and mustn't save over that.
fn keep(next: Puzzle) {
  seen = copy @puzzle
  @saved.change(newest => if newest == seen { newest = next })
  offer_undo.stop()
  if @puzzle != next {
    forget_history()
    say_overtaken()
  }
}

pub fn say_overtaken() {
  toasts.show("Another tab had changed the puzzle, so that wasn’t done.", kind: :warning)
}

// Another tab has changed the puzzle, and Undo mustn't erase its work.
fn forget_history() {
  @history = Edits()
  offer_undo.stop()
}
