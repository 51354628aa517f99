// The answers that the open clue needs, with a way to cut each arrow.
import icons { Icon }
import ./clue { Id }
import ./desk
import ./pen
import ./puzzle { Entry, Link }

pub view Needs(id: Id, needed: [Id]) {
  if needed.is_empty() { return }
  <ul class="needs" aria-label="Answers that this clue needs" tabindex="-1">
    for from in needed {
      <Need link={Link { from, to: id }} entry={desk.puzzle.entry(from)}/>
    }
  </ul>
}

view Need(link: Link, entry: Entry) {
  <li class="row">
    <span>
      "Needs "
      <button class="link" on.click={desk.select(link.from)}>
        "{entry.label.short()} {entry.answer}"
      </button>
    </span>
    <button
      class="ghost small"
      aria-label="Spell out {entry.name()}"
      data-tip="Put the word itself in the clue"
      disabled={entry.answer.is_empty()}
      on.click={pen.spell_out(link)}
    >
      "Spell out"
    </button>
    <button
      class="ghost small"
      aria-label="Cut {entry.name()}"
      data-tip="Take the mention out of the clue"
      on.click={pen.cut(link)}
    >
      <Icon name={icons.scissors}/>"Cut"
    </button>
  </li>
}
