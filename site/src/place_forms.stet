// The forms in which the open entry's places are renumbered, removed and added. This file owns
// what's half typed in them.
import icons { Icon }
import widgets/toasts
import ./clue { Id, Part }
import ./desk
import ./place { Direction, Place, max_places }
import ./place_drafts { PartDraft, PlaceDrafts }
import ./puzzle { Entry }
import ./renumbering { renumber }

// The forms' fields are tied to this, and not to vars of their own, so that Done and leaving the
// entry can read them too.
var drafts = PlaceDrafts {}

// This appears afresh for each entry that's opened.
pub view PlaceForms(id: Id, places: [Place]) {
  task start_afresh { @drafts = PlaceDrafts {} }

  // The drafts can be one place ahead of the entry, if another tab's work stopped it being added.
  task follow_the_entry {
    restart on places, @drafts.parts.size

    @drafts.follow(places)
  }

  <div class="places stack" tabindex="-1">
    for index, draft in @drafts.parts key (index, draft.place) {
      <PlaceForm
        part={Part { id, index }}
        draft={edit @drafts.parts[index]}
        is_removable={places.size > 1}
      />
    }
    <NewPlaceForm id={id}/>
  </div>
}

// Applies each place that has been typed and is free. It returns false if a move was called off.
pub fn apply_free_places(id: Id) -> Bool {
  moves = desk.puzzle.free_moves(id, @drafts.parts.map(draft => draft.wanted()))
  if not moves.is_empty() and not await renumber(:parts(moves)) { return false }
  add_new_place(id)
  true
}

// Says what would be lost by leaving this entry, which is the open one.
pub fn report_unapplied_places(entry: Entry) {
  kept = @drafts.unapplied(entry.places).map(place => place.long())
  if not kept.is_empty() {
    toasts.show("{entry.name()} is still {kept.join(" and ")}.", kind: :warning)
  }

  if @drafts.new_place() != :blank {
    toasts.show("No place was added to {entry.name()}.", kind: :warning)
  }
}

fn add_new_place(id: Id) {
  :valid(place) = @drafts.new_place() else return
  var is_added = false
  desk.change(it => is_added = it.add_place(id, place))
  if is_added { @drafts.accept_new_place() }
}

fn remove_place(part: Part) {
  (place, name) = (desk.puzzle.place(part).long(), desk.puzzle.entry(part.id).name())
  gaps = desk.puzzle.entries.count((_, entry) => entry.clue.has(:part(part)))
  desk.change(it => it.remove_place(part))
  desk.offer_undo("Removed {place} from {name}{leaving_gaps(gaps)}.")
}

pub fn leaving_gaps(clues: Int) -> Text {
  if clues == 0 { "" } else { ", leaving a gap in {clues.with_noun("clue", "clues")}" }
}

// Nothing changes until it's submitted, so that a half-typed number can't displace another entry.
view PlaceForm(part: Part, edit draft: PartDraft, is_removable: Bool) {
  live wanted = @draft.wanted()
  live displaced = if @wanted is some(wanted) and wanted != @draft.place {
    desk.puzzle.at(wanted)
  } else {
    none
  }

  action submit() {
    skip if running

    _ = await renumber(:parts([(part, @wanted else return)]))
    Window.focus("number-{part.index}")
  }

  which = if part.index == 0 { "" } else { " of part {part.index + 1}" }

  <form class="place renumber" on.submit={submit()}>
    <input
      id="number-{part.index}"
      aria-label="Number{which}"
      inputmode="numeric"
      autocomplete="off"
      value={edit @draft.number}
    />
    <DirectionField name="Direction{which}" direction={edit @draft.direction}/>
    <button
      class="apply"
      class.primary={@wanted != @draft.place}
      disabled={@wanted is none or @wanted == @draft.place}
    >
      match @displaced {
        none => "Renumber"
        some(other) if other.id == part.id => "Swap with {desk.puzzle.place(other).long()}"
        some(other) => "Swap with {desk.puzzle.entry(other.id).name()}"
      }
    </button>
    if is_removable {
      <button
        type="button"
        class="ghost icon"
        aria-label="Remove {@draft.place.long()}"
        data-tip="Remove this place"
        on.click={remove_place(part)}
      >
        <Icon name={icons.x}/>
      </button>
    }
  </form>
}

view NewPlaceForm(id: Id) {
  live wanted = @drafts.new_place()
  live holder = if @wanted is :valid(place) { desk.puzzle.at(place) } else { none }

  fn submit() {
    add_new_place(id)
    count = desk.puzzle.entries.get(id)?.places.size else return
    if count < max_places { Window.focus("new-number") }
  }

  if @drafts.is_full() {
    <small class="muted">"An entry can have {max_places} places at most."</small>
    return
  }
  <form class="place" on.submit={submit()}>
    <input
      id="new-number"
      aria-label="Number of a new place"
      placeholder="No."
      inputmode="numeric"
      autocomplete="off"
      aria-invalid={@wanted == :invalid}
      value={edit @drafts.new_number}
    />
    <DirectionField name="Direction of a new place" direction={edit @drafts.new_direction}/>
    <button class="apply" disabled={@wanted is not :valid(_) or @holder is not none}>
      "Add place"
    </button>
  </form>
  if @holder is some(holder) {
    <small class="danger" role="alert">
      "That place belongs to {desk.puzzle.entry(holder.id).name()}."
    </small>
  }
}

view DirectionField(name: Str, edit direction: Direction) {
  <select aria-label={name} value={edit @direction}>
    for choice in Direction.all { <option value={choice.name}>{choice.name}</option> }
  </select>
}
