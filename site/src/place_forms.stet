// The forms in which the open entry's places are renumbered, removed and added.
import icons { Icon }
import ./clue { Id, Part }
import ./desk { NewPlace }
import ./place as place { Direction, Place, Number, max_places }
import ./renumbering { renumber }

pub view PlaceForms(id: Id, places: [Place]) {
  <div class="places stack" tabindex="-1">
    for index, place in places key (index, place) {
      <PlaceForm part={Part { id, index }} place={place} is_removable={places.size > 1}/>
    }
    <NewPlaceForm id={id} is_full={places.size == max_places}/>
  </div>
}

// Applies each place that has been typed and is free. It returns false if a move was called off.
pub fn apply_free_places(id: Id) -> Bool {
  moves = desk.puzzle.free_moves(id, desk.wanted_places)
  if not moves.is_empty() and not await renumber(:parts(moves)) { return false }
  add_new_place(id)
  true
}

fn add_new_place(id: Id) {
  :valid(place) = desk.new_place else return
  index = desk.puzzle.entry(id).places.size
  var is_added = false
  desk.change(it => is_added = it.add_place(id, place))
  if not is_added { return }

  // Done leaves the entry before its forms can say so.
  desk.want_place(index, place)
  desk.want_new_place(:blank)
}

fn remove_place(part: Part) {
  (place, name) = (desk.puzzle.place(part).long(), desk.puzzle.entry(part.id).name())
  gaps = desk.puzzle.entries.count((_, entry) => entry.clue.has(:part(part)))
  desk.change(it => it.remove_place(part))
  desk.offer_undo("Removed {place} from {name}{leaving_gaps(gaps)}.")
}

pub fn leaving_gaps(clues: Int) -> Text {
  if clues == 0 { "" } else { ", leaving a gap in {clues.with_noun("clue", "clues")}" }
}

// Nothing changes until it's submitted, so that a half-typed number can't displace another entry.
view PlaceForm(part: Part, place: Place, is_removable: Bool) {
  var number: Number? = place.number
  var direction = place.direction

  live wanted = @number.map(it => Place { number: it, direction: @direction })
  live displaced = if @wanted is some(wanted) and wanted != place {
    desk.puzzle.at(wanted)
  } else {
    none
  }

  task tell_the_desk {
    restart on @wanted

    desk.want_place(part.index, @wanted)
  }

  action submit() {
    skip if running

    _ = await renumber(:parts([(part, @wanted else return)]))
    Window.focus("number-{part.index}")
  }

  which = if part.index == 0 { "" } else { " of part {part.index + 1}" }

  <form class="place renumber" on.submit={submit()}>
    <input
      id="number-{part.index}"
      aria-label="Number{which}"
      inputmode="numeric"
      autocomplete="off"
      value={edit @number}
    />
    <DirectionField name="Direction{which}" direction={edit @direction}/>
    <button
      class="apply"
      class.primary={@wanted != place}
      disabled={@wanted is none or @wanted == place}
    >
      match @displaced {
        none => "Renumber"
        some(other) if other.id == part.id => "Swap with {desk.puzzle.place(other).long()}"
        some(other) => "Swap with {desk.puzzle.entry(other.id).name()}"
      }
    </button>
    if is_removable {
      <button
        type="button"
        class="ghost icon"
        aria-label="Remove {place.long()}"
        data-tip="Remove this place"
        on.click={remove_place(part)}
      >
        <Icon name={icons.x}/>
      </button>
    }
  </form>
}

view NewPlaceForm(id: Id, is_full: Bool) {
  var typed = ""
  var direction = Direction.across

  live wanted: NewPlace = if is_full { :blank } else { read_new_place(@typed, @direction) }
  live holder = if @wanted is :valid(place) { desk.puzzle.at(place) } else { none }

  task tell_the_desk {
    restart on @wanted

    desk.want_new_place(@wanted)
  }

  fn submit() {
    add_new_place(id)
    @typed = ""
    count = desk.puzzle.entries.get(id)?.places.size else return
    if count < max_places { Window.focus("new-number") }
  }

  if is_full {
    <small class="muted">"An entry can have {max_places} places at most."</small>
    return
  }
  <form class="place" on.submit={submit()}>
    <input
      id="new-number"
      aria-label="Number of a new place"
      placeholder="No."
      inputmode="numeric"
      autocomplete="off"
      aria-invalid={@wanted == :invalid}
      value={edit @typed}
    />
    <DirectionField name="Direction of a new place" direction={edit @direction}/>
    <button class="apply" disabled={@wanted is not :valid(_) or @holder is not none}>
      "Add place"
    </button>
  </form>
  if @holder is some(holder) {
    <small class="danger" role="alert">
      "That place belongs to {desk.puzzle.entry(holder.id).name()}."
    </small>
  }
}

fn read_new_place(typed: Str, direction: Direction) -> NewPlace {
  if typed.is_blank() { return :blank }
  number = Number.of(typed.trim().to_int() else return :invalid) else return :invalid
  :valid(Place { number, direction })
}

view DirectionField(name: Str, edit direction: Direction) {
  <select aria-label={name} value={edit @direction}>
    for choice in Direction.all { <option value={choice.name}>{choice.name}</option> }
  </select>
}
