// Finding entries, parts and places in the puzzle.
part of puzzle

pub fn Puzzle.entry(self, id: Id) -> read Entry {
  @entries.get(id) else panic("an id comes from the puzzle that it's used with")
}

// This is none if the puzzle has no such part.
pub fn Puzzle.find_place(self, part: Part) -> Place? {
  entry = try @entries.get(part.id)
  if 0 <= part.index < entry.places.size { entry.places[part.index] } else { none }
}

// Every place belongs to exactly one part of one entry.
pub proof fn one_part_to_a_place(puzzle: Puzzle) {
  claim every a: Part {
    every b: Part {
      if puzzle.find_place(a) is some(place) and puzzle.find_place(b) == place { a == b }
    }
  }
}

pub fn Puzzle.place(self, part: Part) -> Place { @entry(part.id).places[part.index] }

// Every part of every entry.
pub fn Puzzle.parts(self) -> List<Part> {
  claim every part: Part { result.has(part) == (@find_place(part) is not none) }
  claim result.all_distinct(part => part)

  var parts = List<Part>()
  for id, entry in @entries {
    invariant every part: Part {
      parts.has(part) == (@find_place(part) is not none and not _rest.has(part.id))
    }

    parts.append(entry.parts(id))
  }

  parts
}

// The ids in the order of a clue list: across and then down, each by its first place's number.
pub fn Puzzle.in_order(self) -> List<Id> {
  claim every id: Id { result.has(id) == @entries.has(id) }
  claim every j in 0..result.size {
    every i in 0..j {
      is_listed_before(@entries[result[i]].places[0], @entries[result[j]].places[0])
    }
  }

  prove every a, first in @entries {
    every b, second in @entries { a == b or first.places[0] != second.places[0] }
  }

  @entries.keys()
    .sorted_by(id => (Int(@entry(id).places[0].direction), @entry(id).places[0].number))
}

spec fn is_listed_before(a: Place, b: Place) -> Bool {
  if a.direction == b.direction { a.number < b.number } else { a.direction == :across }
}

// The parts that have a line under this heading, once each and in order.
pub fn Puzzle.running(self, direction: Direction) -> List<Part> {
  claim every part: Part {
    result.has(part) == (@find_place(part)?.direction == direction)
  }

  claim every j in 0..result.size {
    every i in 0..j { @place(result[i]).number < @place(result[j]).number }
  }

  found = @parts().filter(part => @place(part).direction == direction)
  prove found.all_distinct(part => part)
  sorted = found.sorted_by(part => @place(part).number)
  prove every part in sorted { @find_place(part)?.direction == direction }
  prove every j in 0..sorted.size {
    every i in 0..j { @find_place(sorted[i]) != @find_place(sorted[j]) }
  } by {
    one_part_to_a_place(self)
  }

  sorted
}

pub fn Puzzle.fitting(self, citation: Citation) -> List<Part> {
  claim every part: Part {
    result.has(part) == (@find_place(part) is some(place) and citation.fits(place))
  }

  proof one_part_to_a_place(self)
  across = Place { number: citation.number, direction: :across }
  down = Place { ..across, direction: :down }
  var parts = List<Part>()
  if citation.fits(across) and @at(across) is some(part) { parts.push(part) }
  if citation.fits(down) and @at(down) is some(part) { parts.push(part) }
  parts
}

// The places that a mention sends a solver to.
spec fn places_meant(puzzle: Puzzle, piece: Piece) -> [Place] {
  match piece {
    :mention(id) => if puzzle.entries.get(id) is some(entry) { entry.places } else { [] }
    :part(part) => if puzzle.find_place(part) is some(place) { [place] } else { [] }
    else => []
  }
}

// An entry's only part is the whole of it.
pub fn Puzzle.mention_of(self, part: Part) -> Piece {
  claim if @find_place(part) is some(place) {
    is_sound(result, @entries) and places_meant(self, result) == [place]
  }

  if @entry(part.id).places.size == 1 { :mention(part.id) } else { :part(part) }
}

pub fn Puzzle.at(self, place: Place) -> Part? {
  claim if result is some(part) { @find_place(part) == place }
  claim if result is none {
    every _, entry in @entries { not entry.places.has(place) }
  }

  for id, entry in @entries {
    if entry.places.find(place) is some(index) { return Part { id, index } }
  }

  none
}

// A place for a new entry, which follows the highest so far if there's room.
pub fn Puzzle.free_place(self) -> Place? {
  highest = @parts().map(part => Int(@place(part).number)).max() else 0
  for tried in 0..max_number {
    for direction in Direction.all {
      place = Place { number: (highest + tried) % max_number + 1, direction }
      if @at(place) is none { return place }
    }
  }

  none
}

// How this part's place is printed.
pub fn Puzzle.cite(self, part: Part) -> Citation {
  require @find_place(part) is not none

  // A solver who follows it arrives at that part, and at no other.
  claim every id, entry in @entries {
    every index, place in entry.places { result.fits(place) == (Part { id, index } == part) }
  }

  own = @place(part)
  crossing = Place { ..own, direction: if own.direction == :across { :down } else { :across } }
  Citation {
    number: own.number,
    direction: if @at(crossing) is none { none } else { own.direction },
  }
}
