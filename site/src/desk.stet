// The puzzle that's being worked on, with its history and the entry that's open.
import storage
import widgets/toasts
import ./clue { Id }
import ./edits { Edits, Field }
import ./place as place { Place, max_places }
import ./layout { arrange }
import ./puzzle { Entry, Puzzle }
import ./reach { hanging_on, solving_steps }
import ./sample { sample }

live saved = storage.slot("puzzle", sample(), on.outside_change: forget_history())
var history = Edits()

// This outlasts a deletion, so that Undo opens the entry again.
var last_selected: Id? = none

pub type NewPlace = blank | invalid | valid(Place)

// The place that the editor shows for each of the open entry's parts, which is none if its number
// isn't valid, and the one that it shows for adding.
pub var wanted_places = List<Place?>.filled(max_places, none)
pub var new_place = NewPlace.blank

pub live puzzle = @saved.value
pub live steps = solving_steps(@puzzle)

pub live hanging = Map.of(@puzzle.entries.keys(), id => (id, hanging_on(@puzzle, id)))
pub live layout = arrange(@puzzle, @steps)

pub live selected = if @last_selected is some(id) and @puzzle.entries.has(id) {
  some(id)
} else {
  none
}

pub live hanging_on_selected: List<Id> = if @selected is some(id) { @hanging[id] } else { [] }
pub live can_undo = @history.can_undo()
pub live can_redo = @history.can_redo()
pub live is_unreadable = @saved.is_unreadable

// Every way of leaving an entry comes through here, so none drops a changed place without a word.
pub fn select(id: Id?, is_quiet: Bool = false) {
  if @selected is some(open) and open != id and not is_quiet {
    report_dropped_places(@puzzle.entry(open))
  }

  finish_typing()
  @last_selected = id
}

fn report_dropped_places(entry: Entry) {
  var kept = List<Text>()
  for index, place in entry.places {
    if @wanted_places[index] != place { kept.push(place.long()) }
  }

  if not kept.is_empty() {
    toasts.show("{entry.name()} is still {kept.join(" and ")}.", kind: :warning)
  }

  if @new_place != :blank {
    toasts.show("No place was added to {entry.name()}.", kind: :warning)
  }
}

pub fn want_place(index: Int, place: Place?) { @wanted_places[index] = place }

pub fn want_new_place(place: NewPlace) { @new_place = place }

// Makes a change as one step to undo.
pub fn change(make_change: fn(edit Puzzle)) {
  var next = copy @puzzle
  make_change(edit next)
  if next == @puzzle { return }
  @history.record(@puzzle)
  keep(next)
}

pub fn type_in(field: Field, text: Str, make_change: fn(edit Puzzle)) {
  var next = copy @puzzle
  make_change(edit next)
  @history.record_typing(field, text, @puzzle, next)
  keep(next)
}

pub live typed =
  Map.of_pairs(if @history.typing is some(typing) { [(typing.field, typing.text)] } else { [] })

pub fn finish_typing() { @history.finish_typing() }

// The browser's own undo, as in its menus, would bring back text from before a renumbering, or
// splice it into text that the page has tidied since.
pub fn refuse_browser_undo(event: TextEvent) {
  if event.input_type is "historyUndo" | "historyRedo" { event.prevent_default() }
}

pub fn undo() {
  var next = copy @puzzle
  if @history.undo(edit next) { keep(next) }
}

pub fn redo() {
  var next = copy @puzzle
  if @history.redo(edit next) { keep(next) }
}

// Says what the latest change did. The offer ends at the next change, which it would undo instead.
pub action offer_undo(message: Text) {
  restart if running

  if @can_undo and await toasts.show_with_button(message, "Undo that") { undo() }
}

// A tab that was asleep may have missed another's work, and mustn't save over that.
fn keep(next: Puzzle) {
  seen = copy @puzzle
  @saved.change(newest => if newest == seen { newest = next })
  offer_undo.stop()
  if @puzzle != next {
    forget_history()
    say_overtaken()
  }
}

pub fn say_overtaken() {
  toasts.show("Another tab had changed the puzzle, so that wasn’t done.", kind: :warning)
}

// Another tab has changed the puzzle, and Undo mustn't erase its work.
fn forget_history() {
  @history = Edits()
  offer_undo.stop()
}
