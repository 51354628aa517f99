// The editor's notes on the plain numbers in the open clue. They offer to link each one, to mark it
// as only a number, or to take that mark off.
import ./clue { Id, Part, unmarked }
import ./desk
import ./loose { linked, loose_numbers, marked }
import ./puzzle { Entry, Puzzle }

pub view NumberNotes(id: Id, entry: Entry) {
  for i, loose in loose_numbers(desk.puzzle, entry) key i {
    <p class="loose row">
      "“{loose.text}” won’t follow a renumbering."
      for other in loose.fits key (other.id, other.index) {
        <button
          class="link"
          on.click={desk.change(
            it => it.set_clue(id, linked(entry.clue, loose.span, it.mention_of(other)))
          )}
        >
          "Link it to {name_among(desk.puzzle, other, loose.fits)}"
        </button>
      }
      <button
        class="link"
        on.click={desk.change(it => it.set_clue(id, marked(entry.clue, loose.span)))}
      >
        "Only a number"
      </button>
    </p>
  }
  for at, piece in entry.clue key at {
    :only_number(digits) = piece else continue
    <p class="marked row">
      "“{digits}” is only a number."
      <button class="link" on.click={desk.change(it => it.set_clue(id, unmarked(entry.clue, at)))}>
        "Take the mark off"
      </button>
    </p>
  }
}

// A number may fit two parts of one entry, which only their places can tell apart.
fn name_among(puzzle: Puzzle, part: Part, parts: [Part]) -> Text {
  name = puzzle.entry(part.id).name()
  if parts.count(other => other.id == part.id) == 1 { return name }
  "{name} at {puzzle.place(part).long()}"
}
