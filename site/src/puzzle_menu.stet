// Starting, opening and saving whole puzzles.
import browser
import icons { Icon }
import widgets/dialog
import widgets/menus { Menu, MenuItem }
import ./desk
import ./pasting/list { read_list }
import ./puzzle { Puzzle }
import ./puzzle_file { read_puzzle, write_puzzle }
import ./sample { sample }
import ./selection

const example_list =
  "Across\n1 Worker’s complaint cut short (3) BEE\n\nDown\n2 Doctor one idle 1 (5) DRONE"

// This outlasts the dialog, which she may close by mistake, or to save the open puzzle first.
var pasted = ""

pub view PuzzleMenu() {
  var is_opening = false

  <Menu class="ghost">
    view label() { "Puzzle" <Icon name={icons.chevron_down}/> }
    <MenuItem on.click={ask_to_replace(Puzzle(), "Started a blank puzzle.")}>
      "Start a blank puzzle"
    </MenuItem>
    <MenuItem on.click={@is_opening = true}>"Paste clues or open a file…"</MenuItem>
    <MenuItem on.click={save_file()}>"Save as a file"</MenuItem>
    <MenuItem on.click={ask_to_replace(sample(), "Opened the sample.")}>"Open the sample"</MenuItem>
  </Menu>
  if @is_opening { <OpenDialog on.close={@is_opening = false}/> }
}

fn save_file() {
  name = if desk.puzzle.title.is_blank() { "crossword" } else { desk.puzzle.title.trim() }
  Files.download(File([write_puzzle(desk.puzzle)], "{name}.json"))
}

// Anything that the menu can't bring back is work, even a title by itself.
fn is_work(puzzle: Puzzle) -> Bool {
  is_blank =
    puzzle.entries.is_empty() and puzzle.title.is_blank() and not puzzle.has_short_references
  puzzle != sample() and not is_blank
}

// Undo doesn't outlast a reload, so this asks first. It returns whether that puzzle is now open.
fn replace_puzzle(puzzle: Puzzle, message: Text) -> Bool {
  detail = "This browser keeps one puzzle at a time. To keep this one, save it as a file first."
  if is_work(desk.puzzle)
      and not await dialog.confirm("Replace this puzzle?", detail: detail, accept: "Replace") {
    return false
  }

  selection.forget()
  if puzzle != desk.puzzle {
    desk.change(it => it = puzzle)
    desk.offer_undo(message)
  }

  desk.puzzle == puzzle
}

action ask_to_replace(puzzle: Puzzle, message: Text) {
  skip if running

  _ = await replace_puzzle(puzzle, message)
}

view OpenDialog(on.close) {
  var problem = ""
  var files_read = 0

  action open(puzzle: Puzzle, is_pasted: Bool = false) {
    skip if running

    @problem = ""
    entries = puzzle.entries.size.with_noun("entry", "entries")
    arrows = puzzle.arrows().size.with_noun("arrow", "arrows")
    if not await replace_puzzle(puzzle, "Opened {entries} with {arrows}.") { return }
    if is_pasted { @pasted = "" }
    await on.close()
  }

  fn read_pasted() {
    puzzle = read_list(@pasted) catch bad {
      @problem = "Line {bad.number} {bad.problem}."
      return
    }

    if puzzle.entries.is_empty() {
      @problem = "There are no numbered clues under Across or Down."
      return
    }

    open(puzzle, is_pasted: true)
  }

  action read_file(file: File) {
    skip if running

    text = await Files.read_text(file)
    @files_read += 1
    if text is some(saved) and read_puzzle(saved) is some(puzzle) {
      open(puzzle)
    } else {
      @problem = "That file has no puzzle in it that was saved from this page."
    }
  }

  <dialog.AlertDialog aria-label="Bring in a puzzle" on.close={on.close()}>
    <form on.submit={read_pasted()}>
      <h2>"Bring in a puzzle"</h2>
      <p class="muted">"It takes the place of the one that’s open."</p>
      <label>
        "Paste a clue list"
        <textarea id="pasted" placeholder={example_list} value={edit @pasted}></textarea>
      </label>
      <small class="muted">
        "Answers are optional. A number that names one entry becomes an arrow, unless that would drop the word “across” or “down”. Check for any that are only numbers."
      </small>
      <label>
        "Or open a saved file"
        // A new key replaces the field, so that the same file can be chosen again.
        <input
          type="file"
          accept=".json"
          key={@files_read}
          on.change={for file in event.files { read_file(file) }}
        />
      </label>
      if not @problem.is_empty() { <p class="alert danger" role="alert">{@problem}</p> }
      <footer>
        <button type="button" on.click={on.close()}>"Cancel"</button>
        <button class="primary" disabled={@pasted.is_blank()}>"Map these clues"</button>
      </footer>
    </form>
  </dialog.AlertDialog>
}
