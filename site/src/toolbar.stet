// The bar along the top, with the title and whatever applies to the whole puzzle.
import icons { Icon }
import ./desk
import ./editor { add_entry }
import ./field_inputs { FieldInput }
import ./puzzle_menu { PuzzleMenu }
import ./renumbering { ShiftDialog }
import ./selection

pub view Toolbar() {
  var is_shifting = false

  <header class="toolbar">
    <svg class="logo" viewBox="0 0 30 30" aria-hidden="true">
      <path d="M0 0h30v30H0z" fill="#fffdf7"/>
      <path d="M0 0h30v10H10v20H0z" fill="#efb83e"/>
      <path d="M10 10h10v10H10z" fill="currentColor"/>
      <path d="M0 0h30v30H0zM10 0v30M20 0v30M0 10h30M0 20h30" fill="none" stroke="currentColor"/>
    </svg>
    <div class="names">
      <h1>"Crossword cross-reference map"</h1>
      <FieldInput field={:title} aria-label="Puzzle title" placeholder="Untitled puzzle"/>
    </div>
    <div class="tools">
      <button
        class="ghost icon"
        aria-label="Undo"
        data-tip="Undo"
        disabled={not desk.can_undo}
        on.click={desk.undo()}
      >
        <Icon name={icons.undo_2}/>
      </button>
      <button
        class="ghost icon"
        aria-label="Redo"
        data-tip="Redo"
        disabled={not desk.can_redo}
        on.click={desk.redo()}
      >
        <Icon name={icons.redo_2}/>
      </button>
      <button class="ghost" on.click={@is_shifting = true}>
        <Icon name={icons.list_ordered}/>"Shift numbers"
      </button>
      <PuzzleMenu/>
      <button class="primary" on.click={add_entry()}><Icon name={icons.plus}/>"Add entry"</button>
    </div>
  </header>
  if @is_shifting {
    offered = if selection.selected is some(id) {
      desk.puzzle.entry(id).places[0].number
    } else {
      1
    }
    <ShiftDialog offered={offered} on.close={@is_shifting = false}/>
  }
}
