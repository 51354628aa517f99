// An entry's paper slip.
import icons { Icon }
import ./clue { Id }
import ./desk
import ./grip { Grip }
import ./layout { Spot, slip_height, slip_width }
import ./pen
import ./puzzle { Entry }
import ./selection
import ./wording { PlaceList, Wording }

pub view Slip(id: Id, entry: Entry, spot: Spot, weight: Int) {
  <div
    id="slip-{id}"
    class="slip"
    class.stuck={not desk.steps.has(id)}
    class.aimed={pen.target == id}
    class.hangs={selection.hanging_on_selected.has(id)}
    style.--step={desk.steps.get(id) else 1}
    style.translate="{spot.left()}px {spot.top}px"
    style.rotate="{tilt(id)}deg"
    style.width="{slip_width}px"
    style.height="{slip_height}px"
  >
    <Grip
      from={id}
      class="plain paper"
      aria-label="{entry.long_places()} {entry.answer}"
      aria-pressed={selection.selected == id}
      on.tap={
        if pen.stroke is none {
          pen.put_down()
          selection.select(id)
        } else {
          pen.finish(id)
        }
      }
    >
      <span
        class="title"
        class.several={entry.places.size > 1}
        class.crowded={entry.places.size > 4}
      >
        <b><PlaceList text={entry.short_places()}/></b> <strong
          class.long={entry.answer.char_count() > 10}
        >
          {entry.answer}
        </strong>
      </span>
      <span class="clue"><Wording entry={entry}/></span>
    </Grip>
    <Grip
      from={id}
      takes_fingers
      class="plain nib"
      aria-label="Draw an arrow from {entry.name()}"
      aria-pressed={pen.stroke?.from == id}
      on.tap={if pen.stroke is none { pen.start(id) } else { pen.finish(id) }}
    >
      <Icon name={icons.pen_tool}/>
    </Grip>
    if weight > 0 { <span class="weight">"holds up {weight}"</span> }
    <span class="stamps">
      // A long clue is cut short on its slip, which could hide the gap itself.
      if entry.has_gap() { <span class="stamp red">"gap"</span> }
      if entry.is_unaided { <span class="stamp">"unaided"</span> }
    </span>
  </div>
}

// Slips lie a little askew, as if they'd been put down by hand.
fn tilt(id: Id) -> F64 { F64(id % 7 * 3 % 7 - 3) * 0.3 }
