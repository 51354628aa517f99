// Removing a place or an entry, each of which leaves gaps.
part of puzzle

// Removes one of an entry's several places, and leaves a gap wherever that part was mentioned.
pub fn Puzzle.remove_place(edit self, part: Part) {
  require is_sound(:part(part), @entries)
  claim have_same_settings(old self, self)
  claim every id: Id { @entries.has(id) == old @entries.has(id) }
  claim every id, was in old @entries {
    @entries.get(id) is some(now)
      and now == Entry { ..was, places: now.places, clue: now.clue }
      and now.places == (if id == part.id { was.places.without(part.index) } else { was.places })
      and now.clue.size == was.clue.size
  }

  // A mention of another of its parts still leads to that part's place, and to no other.
  claim every id, was in old @entries {
    every i, piece in was.clue {
      now = @entries[id].clue[i]
      if piece == :part(part) {
        now is :gap(_)
      } else if piece is :part(other) and other.id == part.id {
        now.needed() == part.id and places_meant(self, now) == places_meant(old self, piece)
      } else {
        now == piece
      }
    }
  }

  gap = lost_part(@entry(part.id).name())
  leaves_one = @entry(part.id).places.size == 2
  var kept = Map<Id, Entry>()
  for id, entry in @entries {
    invariant every other: Id {
      kept.has(other) == (@entries.has(other) and not _rest.has(other))
    }

    invariant every other, now in kept {
      was = @entries[other]
      now == Entry { ..was, clue: now.clue }
        and now.clue.size == was.clue.size
        and every i, piece in now.clue {
          piece == after_removal(was.clue[i], part, gap, leaves_one)
        }
    }

    kept[id] = Entry { ..entry, clue: clue_after_removal(entry.clue, part, gap, leaves_one) }
  }

  var places: List<Place> = @entry(part.id).places
  _ = places.remove(part.index)
  prove every place in places { @entries[part.id].places.has(place) }
  prove has_no_repeats(places)
  prove every id, entry in @entries {
    id == part.id or (are_apart(places, entry.places) and are_apart(entry.places, places))
  }

  kept[part.id].places = places
  @entries = kept
}

fn clue_after_removal(clue: [Piece], removed: Part, gap: Piece, leaves_one: Bool) -> List<Piece> {
  claim result.size == clue.size
  claim every i, piece in result { piece == after_removal(clue[i], removed, gap, leaves_one) }

  clue.map(piece => after_removal(piece, removed, gap, leaves_one))
}

fn after_removal(piece: Piece, removed: Part, gap: Piece, leaves_one: Bool) -> Piece {
  :part(part) = piece else return piece
  if part.id != removed.id { return piece }
  if part == removed { return gap }
  if leaves_one { return :mention(part.id) }
  if part.index < removed.index { piece } else { :part(Part { ..part, index: part.index - 1 }) }
}

// Removes an entry, and leaves a gap wherever it was mentioned.
pub fn Puzzle.delete(edit self, id: Id) {
  require @entries.has(id)
  claim have_same_settings(old self, self)
  claim every other: Id {
    @entries.has(other) == (other != id and old @entries.has(other))
  }

  claim every other, entry in old @entries {
    other == id
      or @entries.get(other)
        == Entry { ..entry, clue: replace_mentions(entry.clue, id, :gap(old @entry(id).name())) }
  }

  gap = Piece.gap(@entry(id).name())
  var kept = Map<Id, Entry>()
  for other, entry in @entries {
    invariant every one: Id {
      kept.has(one) == (one != id and @entries.has(one) and not _rest.has(one))
    }

    invariant every one, now in kept {
      now == Entry { ..@entries[one], clue: replace_mentions(@entries[one].clue, id, gap) }
    }

    if other != id {
      kept[other] = Entry { ..entry, clue: replace_mentions(entry.clue, id, gap) }
    }
  }

  @entries = kept
}
