// An entry's paper slip.
import ./clue { Id }
import ./desk
import ./layout { Spot, slip_height, slip_width }
import ./puzzle { Entry }
import ./wording { Wording }

pub view Slip(id: Id, entry: Entry, spot: Spot) {
  <div
    id="slip-{id}"
    class="slip"
    class.stuck={not desk.steps.has(id)}
    style.--step={desk.steps.get(id) else 1}
    style.translate="{spot.left()}px {spot.top}px"
    style.rotate="{tilt(id)}deg"
    style.width="{slip_width}px"
    style.height="{slip_height}px"
  >
    <button
      class="plain paper"
      aria-label="{entry.label.long()} {entry.answer}"
      aria-pressed={desk.selected == id}
      on.click={desk.select(id)}
    >
      <span class="title"><b>{entry.label.short()}</b> <strong>{entry.answer}</strong></span>
      <span class="clue"><Wording entry={entry}/></span>
    </button>
    if entry.is_unaided { <span class="stamp">"unaided"</span> }
  </div>
}

// Slips lie a little askew, as if they'd been put down by hand.
fn tilt(id: Id) -> F64 { F64(id % 7 * 3 % 7 - 3) * 0.3 }
