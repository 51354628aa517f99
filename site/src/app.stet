import widgets/dialog
import widgets/shortcuts { Command }
import widgets/toasts
import widgets/tooltips
import ./clue_list { ClueList }
import ./desk
import ./editor { Editor, delete_entry }
import ./findings { Findings }
import ./map { PuzzleMap }
import ./pen
import ./puzzle { Puzzle }
import ./renumbering
import ./selection
import ./toolbar { Toolbar }

// No handler can save a puzzle behind Undo's back.
claim never uses Storage.set except [desk.change, desk.type_in, desk.undo, desk.redo]

// Nor can one move an entry without looking for the numbers that would be left behind.
claim never uses Puzzle.renumber except [renumbering.renumber]
claim never uses Puzzle.shift except [renumbering.renumber]

type Shortcut = undo | redo | delete | back_out

const history_commands: List<Command<Shortcut>> = [
  Command { id: Shortcut.undo, label: "Undo", keys: "mod+z" },
  Command { id: Shortcut.redo, label: "Redo", keys: "mod+shift+z" },
  Command { id: Shortcut.redo, label: "Redo", keys: "mod+y" },
]

const other_commands: List<Command<Shortcut>> = [
  Command { id: Shortcut.delete, label: "Delete", keys: "delete" },
  Command { id: Shortcut.back_out, label: "Close", keys: "escape" },
]

fn run(shortcut: Shortcut) {
  match shortcut {
    :undo => desk.undo()
    :redo => desk.redo()
    :delete => delete_entry(selection.selected else return)
    :back_out => pen.back_out()
  }
}

view Page() {
  var listener = shortcuts.Listener()

  // The listener would leave a field its own undo keys, so it isn't told that they came from one.
  fn press(key: KeyEvent) {
    from_anywhere = @listener.press(KeyEvent { ..key, in_text_field: false }, history_commands)
    run(from_anywhere else (@listener.press(key, other_commands) else return))
  }

  <div class="app light" on.keydown={press(event)}>
    <Toolbar/>
    <PuzzleMap/>
    <aside id="side" tabindex="-1">
      if desk.is_unreadable {
        <p class="alert danger" role="alert">
          "The puzzle saved in this browser couldn’t be read, so this is the sample."
        </p>
      }
      if selection.selected is some(id) {
        <Editor key={id} id={id} entry={desk.puzzle.entry(id)}/>
      } else {
        <Findings/>
      }
      <ClueList/>
    </aside>
    <dialog.ConfirmDialog/>
    <toasts.ToastList/>
    <tooltips.Tooltips/>
  </div>
}
