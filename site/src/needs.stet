// The answers that the open clue needs, with a way to cut each arrow.
import icons { Icon }
import ./clue { Id, Part, Piece, mentioned, mentions_part, unmarked }
import ./desk
import ./loose { linked, loose_numbers, marked }
import ./pen
import ./puzzle { Arrow, Entry, Puzzle }
import ./wording { PlaceList }

pub view Needs(id: Id, clue: [Piece]) {
  needed = mentioned(clue)

  if needed.is_empty() { return }
  <ul class="needs" aria-label="Answers that this clue needs" tabindex="-1">
    for from in needed {
      <Need
        arrow={Arrow { from, to: id }}
        entry={desk.puzzle.entry(from)}
        needs_part={mentions_part(clue, from)}
      />
    }
  </ul>
}

view Need(arrow: Arrow, entry: Entry, needs_part: Bool) {
  <li class="row">
    <span>
      "Needs "
      <button class="link" on.click={desk.select(arrow.from)}>
        <PlaceList text={entry.short_places()}/>" {entry.answer}"
      </button>
    </span>
    <button
      class="ghost small"
      aria-label="Spell out {entry.name()}"
      data-tip="Put the word itself in the clue"
      disabled={entry.name() != entry.answer or needs_part}
      on.click={pen.spell_out(arrow)}
    >
      "Spell out"
    </button>
    <button
      class="ghost small"
      aria-label="Cut {entry.name()}"
      data-tip="Take the mention out of the clue"
      on.click={pen.cut(arrow)}
    >
      <Icon name={icons.scissors}/>"Cut"
    </button>
  </li>
}

// Offers to turn each plain number in the open clue into a mention, or to mark it as only a number.
pub view LooseNumbers(id: Id, entry: Entry) {
  for i, loose in loose_numbers(desk.puzzle, entry) key i {
    <p class="loose row">
      "“{loose.text}” won’t follow a renumbering."
      for other in loose.fits key (other.id, other.index) {
        <button
          class="link"
          on.click={desk.change(
            it => it.set_clue(id, linked(entry.clue, loose, it.mention_of(other)))
          )}
        >
          "Link it to {name_among(desk.puzzle, other, loose.fits)}"
        </button>
      }
      <button class="link" on.click={desk.change(it => it.set_clue(id, marked(entry.clue, loose)))}>
        "Only a number"
      </button>
    </p>
  }
  for at, piece in entry.clue key at {
    :only_number(digits) = piece else continue
    <p class="marked row">
      "“{digits}” is only a number."
      <button class="link" on.click={desk.change(it => it.set_clue(id, unmarked(entry.clue, at)))}>
        "Take the mark off"
      </button>
    </p>
  }
}

// A number may fit two parts of one entry, which only their places can tell apart.
fn name_among(puzzle: Puzzle, part: Part, parts: [Part]) -> Text {
  name = puzzle.entry(part.id).name()
  if parts.count(other => other.id == part.id) == 1 { return name }
  "{name} at {puzzle.place(part).long()}"
}
