// The card on which the open entry is edited.
import icons { Icon }
import ./circles { closed_circles }
import ./clue { Id }
import ./clue_field { ClueField }
import ./desk
import ./field_inputs { FieldInput }
import ./findings { Names }
import ./needs { Needs }
import ./number_notes { NumberNotes }
import ./place_forms { PlaceForms, apply_free_places, leaving_gaps }
import ./puzzle { Entry, Puzzle }
import ./reach { Steps }
import ./selection

pub fn add_entry() {
  place = desk.puzzle.free_place() else return
  desk.change(it => _ = it.add(place))
  selection.select(desk.puzzle.at(place)?.id)
  Window.focus("answer")
}

pub fn delete_entry(id: Id) {
  name = desk.puzzle.entry(id).name()
  gaps = desk.puzzle.needed_by(id).count(other => other != id)
  desk.change(it => it.delete(id))
  desk.offer_undo("Deleted {name}{leaving_gaps(gaps)}.")
}

// Done moves each part to a new place that's free, but it never swaps.
action finish(id: Id) {
  skip if running

  if await apply_free_places(id) { selection.select(none) }
}

pub view Editor(id: Id, entry: Entry) {
  task come_into_view { Window.scroll_into_view("editor") }

  <section id="editor" class="stack" aria-label="Entry">
    <header class="row">
      <h2>{entry.long_places()}</h2>
      <button
        class="ghost icon end"
        aria-label="Delete entry"
        data-tip="Delete entry"
        on.click={delete_entry(id)}
      >
        <Icon name={icons.trash_2}/>
      </button>
      <button class="small" on.click={finish(id)}>"Done"</button>
    </header>
    <p class="standing" class.danger={not desk.steps.has(id)} role="status">
      {standing(desk.puzzle, desk.steps, id)}
    </p>
    <PlaceForms id={id} places={entry.places}/>
    <label>
      "Answer"
      <FieldInput
        field={:answer(id)}
        id="answer"
        autocomplete="off"
        spellcheck="false"
        on.keydown.enter.prevent={Window.focus("clue")}
      />
    </label>
    <ClueField id={id}/>
    <NumberNotes id={id} entry={entry}/>
    <Needs id={id} clue={entry.clue}/>
    <label>
      <input
        type="checkbox"
        role="switch"
        checked={entry.is_unaided}
        on.change={desk.change(it => it.set_unaided(id, checked))}
      />
      "Can be solved unaided"
    </label>
    if not selection.hanging_on_selected.is_empty() {
      <p class="hanging">
        "If it proves too hard, it strands "
        <b>"{selection.hanging_on_selected.size} of the other {desk.puzzle.entries.size - 1}: "</b>
        <Names ids={selection.hanging_on_selected}/>"."
      </p>
    }
  </section>
}

fn standing(puzzle: Puzzle, steps: Steps, id: Id) -> Text {
  entry = puzzle.entry(id)
  if entry.is_unaided { return "A way in: you’ve marked it as solvable unaided." }
  if steps.get(id) == 1 { return "A way in: it needs no other answer." }
  if steps.get(id) is some(step) { return "It can be solved at step {step}." }
  if entry.has_gap() { return "No way in: its clue has a gap." }
  if closed_circles(puzzle, steps).any(circle => circle.has(id)) {
    return "No way in: it’s part of a circle."
  }

  awaited = puzzle.needs(id).filter(needed => not steps.has(needed))
  "No way in: it’s waiting on {awaited.map(needed => puzzle.entry(needed).name()).join(" and ")}."
}
