// Moving parts to other places, one at a time.
part of puzzle

// Moves one part to a new place. If another part is there, the two trade places.
pub fn Puzzle.renumber(edit self, part: Part, place: Place) {
  require @find_place(part) is not none
  claim differ_only_in_numbering(old self, self)
  claim every id, entry in old @entries {
    every index, was in entry.places {
      @find_place(Part { id, index })
        == if Part { id, index } == part {
          place
        } else if was == place {
          old @place(part)
        } else {
          was
        }
    }
  }

  vacated = @place(part)
  if @at(place) is some(holder) { @entries[holder.id].places[holder.index] = vacated }
  @entries[part.id].places[part.index] = place
}

// The moves, in order, that take an entry's parts to those of their `wanted` places that are free.
// One move may free a place for the next.
pub fn Puzzle.free_moves(self, id: Id, wanted: [Place?]) -> List<(Part, Place)> {
  // None of them displaces another entry.
  claim every move in result {
    move.0.id == id
      and every other, entry in @entries { other == id or not entry.places.has(move.1) }
  }

  var places: List<Place> = copy @entry(id).places, moves = List<(Part, Place)>()
  count = places.size
  for _ in 0..count {
    for index in 0..count {
      place = wanted[index] else continue
      if places.has(place) or (@at(place) is some(holder) and holder.id != id) { continue }
      places[index] = place
      moves.push((Part { id, index }, place))
    }
  }

  moves
}
