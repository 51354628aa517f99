// Which entry is open in the editor.
import ./clue { Id }
import ./desk
import ./place_forms { report_unapplied_places }

// This outlasts a deletion, so that Undo opens the entry again.
var last_selected: Id? = none

pub live selected = if @last_selected is some(id) and desk.puzzle.entries.has(id) {
  some(id)
} else {
  none
}

pub live hanging_on_selected: List<Id> = if @selected is some(id) { desk.hanging[id] } else { [] }

// Every way of leaving an entry comes through here, so none drops a changed place without a word.
pub fn select(id: Id?) {
  if @selected is some(open) and open != id { report_unapplied_places(desk.puzzle.entry(open)) }
  desk.finish_typing()
  @last_selected = id
}

// Closes the editor with nothing to report, as when its whole puzzle is about to be replaced.
pub fn forget() {
  desk.finish_typing()
  @last_selected = none
}
