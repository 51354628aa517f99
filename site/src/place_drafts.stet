// What has been typed in the open entry's place forms, but hasn't been applied.
import ./place { Direction, Number, Place, max_places }

// The form for a part that's now at `place`. Its number is none while that isn't valid.
pub data PartDraft { key place: Place, number: Number?, direction: Direction }

fn PartDraft.new(place: Place) -> PartDraft {
  PartDraft { place, number: place.number, direction: place.direction }
}

pub fn PartDraft.wanted(self) -> Place? {
  @number.map(number => Place { number, direction: @direction })
}

pub type NewPlace = blank | invalid | valid(Place)

pub data PlaceDrafts {
  parts: List<PartDraft> = [],
  new_number: Text = "",
  new_direction: Direction = :across,
}

// A part that has moved starts afresh, and the others keep what was typed.
pub fn PlaceDrafts.follow(edit self, places: [Place]) {
  @parts = List.filled_by(places.size, i => {
    if @parts.get(i) is some(draft) and draft.place == places[i] { return copy draft }
    PartDraft(places[i])
  })
}

// A full entry has no form for a new place.
pub fn PlaceDrafts.is_full(self) -> Bool { @parts.size == max_places }

pub fn PlaceDrafts.new_place(self) -> NewPlace {
  if @is_full() or @new_number.is_blank() { return :blank }
  number = Number.of(@new_number.trim().to_int() else return :invalid) else return :invalid
  :valid(Place { number, direction: @new_direction })
}

// Takes the new place out of its form, as the entry's last part.
pub fn PlaceDrafts.accept_new_place(edit self) {
  :valid(place) = @new_place() else panic("only a valid place is added")
  @parts.push(PartDraft(place))
  @new_number = ""
}

// Those of the entry's places whose forms show something else.
pub fn PlaceDrafts.unapplied(self, places: [Place]) -> List<Place> {
  var kept = List<Place>()
  for i, place in places {
    if @parts.get(i)?.wanted() != place { kept.push(place) }
  }

  kept
}
