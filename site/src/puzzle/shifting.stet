// Moving every number from some point on.
part of puzzle

spec fn shifted(place: Place, first: Int, distance: Int) -> Int {
  if place.number < first { place.number } else { place.number + distance }
}

// Whether `shift` would leave every part with a valid place of its own.
pub fn Puzzle.can_shift(self, first: Number, distance: Int) -> Bool {
  claim result == every _, entry in @entries {
    every one in entry.places {
      1 <= shifted(one, first, distance) <= 999 and every _, second in @entries {
        every other in second.places {
          one == other
            or one.direction != other.direction
            or shifted(one, first, distance) != shifted(other, first, distance)
        }
      }
    }
  }

  @entries.all((_, entry) => entry.places.all(moved => {
    if moved.number < first { return true }
    number = Number.of(moved.number + distance) else return false
    number >= first or @at(Place { ..moved, number }) is none
  }))
}

// Moves every number from `first` on, as when the grid gains or loses a numbered square.
pub fn Puzzle.shift(edit self, first: Number, distance: Int) {
  require @can_shift(first, distance)
  claim differ_only_in_numbering(old self, self)
  claim every id, entry in old @entries {
    every index, was in entry.places {
      @find_place(Part { id, index }) is some(now)
        and now.direction == was.direction
        and now.number == was.number + (if was.number < first { 0 } else { distance })
    }
  }

  var moved = Map<Id, Entry>()
  for id, entry in @entries {
    invariant every other: Id {
      moved.has(other) == (@entries.has(other) and not _rest.has(other))
    }

    invariant every other, now in moved {
      now == Entry { ..@entries[other], places: now.places }
        and are_shifted(@entries[other].places, now.places, first, distance)
    }

    moved[id] = Entry { ..entry, places: shifted_places(entry.places, first, distance) }
  }

  prove every a, one in moved {
    every b, other in moved {
      every i in 0..one.places.size {
        every j in 0..other.places.size {
          if one.places[i] == other.places[j] { @entries[a].places[i] == @entries[b].places[j] }
        }
      }
    }
  }

  prove every a, one in moved {
    every b, other in moved { a == b or are_apart(one.places, other.places) }
  }

  @entries = moved
}

spec fn are_shifted(before: [Place], after: [Place], first: Int, distance: Int) -> Bool {
  after.size == before.size and every i in 0..before.size {
    after[i].direction == before[i].direction
      and after[i].number == shifted(before[i], first, distance)
  }
}

fn shifted_places(places: Places, first: Number, distance: Int) -> Places {
  claim are_shifted(places, result, first, distance)

  places.map(place => {
    if place.number < first { place } else { Place { ..place, number: place.number + distance } }
  })
}
