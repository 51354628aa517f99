// The two ways to renumber: one part at a time, or every number from some point on.
import widgets/dialog
import ./clue { Part }
import ./desk
import ./loose { left_behind }
import ./place { Number, Place, max_number }
import ./puzzle { Puzzle }

pub type Move = parts(List<(Part, Place)>) | shift(first: Number, distance: Int)

// Asks first if that would leave a plain number behind. It returns whether the move was made.
pub fn renumber(move: Move) -> Bool {
  seen = copy desk.puzzle
  var next = copy seen
  match move {
    :parts(moves) => for (part, place) in moves { next.renumber(part, place) }
    :shift(first, distance) => next.shift(first, distance)
  }

  names = left_behind(seen, next).map(id => seen.entry(id).name())
  if not names.is_empty() and not await agrees_to_leave(names) { return false }

  // Another tab can save while she's being asked.
  if desk.puzzle != seen {
    desk.say_overtaken()
    return false
  }

  desk.change(it => it = copy next)
  desk.puzzle == next
}

fn agrees_to_leave(names: [Text]) -> Bool {
  (others, last) = (names[..names.size - 1], names[names.size - 1])
  clues = if others.is_empty() { last } else { "{others.join(", ")} and {last}" }
  detail = "Unlinked numbers in {clues} won’t follow this renumbering."
  await dialog.confirm("Leave numbers behind?", detail: detail, accept: "Renumber anyway")
}

pub view ShiftDialog(offered: Number, on.close) {
  var first: Number? = offered
  var distance = 1

  live refusal = why_not_shift(desk.puzzle, @first, @distance)

  action submit() {
    skip if running

    (from, by) = (@first else return, @distance)
    if @refusal is not none or not await renumber(:shift(from, by)) { return }
    desk.offer_undo("Shifted the numbers from {from} on, and every mention of them.")
    await on.close()
  }

  <dialog.Dialog aria-label="Shift the numbers" on.close={on.close()}>
    <form on.submit={submit()}>
      <h2>"Shift the numbers"</h2>
      <p class="muted">
        "When the grid gains or loses a numbered square, all the later numbers move."
      </p>
      <label>"From number" <input inputmode="numeric" autofocus value={edit @first}/></label>
      <div class="segmented" role="group" aria-label="Which way">
        <button type="button" aria-pressed={@distance == 1} on.click={@distance = 1}>
          "Up by one"
        </button>
        <button type="button" aria-pressed={@distance == -1} on.click={@distance = -1}>
          "Down by one"
        </button>
      </div>
      <p class="preview" class.danger={@refusal is not none} role="status">
        if @refusal is some(reason) {
          "{reason}"
        } else if @first is some(first) {
          "{preview(desk.puzzle, first, @distance)}"
        }
      </p>
      <footer>
        <button type="button" on.click={on.close()}>"Cancel"</button>
        <button class="primary" disabled={@refusal is not none}>"Shift"</button>
      </footer>
    </form>
  </dialog.Dialog>
}

fn numbers_from(puzzle: Puzzle, first: Number) -> List<Int> {
  puzzle.parts()
    .map(part => Int(puzzle.place(part).number))
    .filter(number => number >= first)
    .sorted()
}

fn why_not_shift(puzzle: Puzzle, first: Number?, distance: Int) -> Text? {
  from = first else return "Give a number from 1 to {max_number}."
  if numbers_from(puzzle, from).is_empty() { return "No entry is numbered that high." }
  if puzzle.can_shift(from, distance) { return none }
  if distance > 0 or from == 1 { return "Numbers have to stay between 1 and {max_number}." }
  "That would give two entries the same number and direction."
}

fn preview(puzzle: Puzzle, first: Number, distance: Int) -> Text {
  moved = numbers_from(puzzle, first)
  has_parts = puzzle.entries.any(
    (_, entry) => entry.places.size > 1 and entry.places.any(place => place.number >= first)
  )
  count = if has_parts {
    moved.size.with_noun("place", "places")
  } else {
    moved.size.with_noun("entry", "entries")
  }

  "{count} will move, starting with {moved[0]} → {moved[0] + distance}."
}
