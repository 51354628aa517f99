// The answers that the open clue needs, with a way to cut each arrow.
import icons { Icon }
import ./clue { Id, Piece, mentioned, mentions_part }
import ./desk
import ./pen
import ./puzzle { Arrow, Entry }
import ./selection
import ./wording { PlaceList }

pub view Needs(id: Id, clue: [Piece]) {
  needed = mentioned(clue)

  if needed.is_empty() { return }
  <ul class="needs" aria-label="Answers that this clue needs" tabindex="-1">
    for from in needed {
      <Need
        arrow={Arrow { from, to: id }}
        entry={desk.puzzle.entry(from)}
        needs_part={mentions_part(clue, from)}
      />
    }
  </ul>
}

view Need(arrow: Arrow, entry: Entry, needs_part: Bool) {
  <li class="row">
    <span>
      "Needs "
      <button class="link" on.click={selection.select(arrow.from)}>
        <PlaceList text={entry.short_places()}/>" {entry.answer}"
      </button>
    </span>
    <button
      class="ghost small"
      aria-label="Spell out {entry.name()}"
      data-tip="Put the word itself in the clue"
      disabled={entry.name() != entry.answer or needs_part}
      on.click={pen.spell_out(arrow)}
    >
      "Spell out"
    </button>
    <button
      class="ghost small"
      aria-label="Cut {entry.name()}"
      data-tip="Take the mention out of the clue"
      on.click={pen.cut(arrow)}
    >
      <Icon name={icons.scissors}/>"Cut"
    </button>
  </li>
}
