// The finished clue list, ready to copy.
import icons { Icon }
import widgets/toasts
import ./clue { Part }
import ./desk
import ./loose { clues_with_loose_numbers }
import ./place { Direction }
import ./printing { print_list, print_numbers, print_see }
import ./puzzle { Entry }
import ./selection
import ./wording { PlaceList, Wording }

var shows_answers = false

action copy_list() {
  skip if running

  var faults = List<Text>()
  if desk.puzzle.entries.any((_, entry) => entry.has_gap()) { faults.push("gaps") }
  if not clues_with_loose_numbers(desk.puzzle).is_empty() { faults.push("unlinked numbers") }
  if not await Clipboard.write(print_list(desk.puzzle, with_answers: @shows_answers)) {
    toasts.show("This browser wouldn’t copy the clues.", kind: :error)
  } else if not faults.is_empty() {
    toasts.show("Copied, but there are still {faults.join(" and ")} in the clues.", kind: :warning)
  } else {
    toasts.show("Copied the clues.", kind: :success)
  }
}

pub view ClueList() {
  <section class="clue-list" aria-label="Clue list">
    <header class="row">
      <h2>"Clues"</h2>
      <button class="small end" disabled={desk.puzzle.entries.is_empty()} on.click={copy_list()}>
        <Icon name={icons.clipboard_copy}/>"Copy"
      </button>
      <div class="options row">
        <label><input type="checkbox" checked={edit @shows_answers}/>"With answers"</label>
        <label>
          <input
            type="checkbox"
            checked={desk.puzzle.has_short_references}
            on.change={desk.change(it => it.set_short_references(checked))}
          />
          "Short references"
        </label>
      </div>
    </header>
    if desk.puzzle.entries.is_empty() { <p class="muted">"Your clues will be listed here."</p> }
    for direction in Direction.all {
      parts = desk.puzzle.running(direction)
      if parts.is_empty() { continue }
      <h3>{direction.heading}</h3>
      <ul>
        for part in parts key (part.id, part.index) {
          <Line part={part} entry={desk.puzzle.entry(part.id)}/>
        }
      </ul>
    }
  </section>
}

view Line(part: Part, entry: Entry) {
  id = part.id

  <li class.stuck={not desk.steps.has(id)} style.--step={desk.steps.get(id) else 1}>
    <button class="plain" aria-pressed={selection.selected == id} on.click={selection.select(id)}>
      <b><PlaceList text={print_numbers(desk.puzzle, part)}/>" "</b>
      <span>
        if part.index > 0 {
          "{print_see(desk.puzzle, id)}"
        } else {
          <Wording entry={entry}/>
          if @shows_answers { <small>" {entry.answer}"</small> }
        }
      </span>
    </button>
  </li>
}
