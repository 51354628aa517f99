// The puzzle, what always holds of it, and the edits that add to it or set one thing. The files in
// puzzle/ are the rest of this module, and no other code can change its entries.
import json { Json }
import ./citation { Citation }
import ./clue { Id, Part, Piece, lost_part, mentioned, mentions, replace_mentions }
import ./place { Direction, Number, Place, Places, max_number, max_places }

part puzzle/entry, puzzle/saved_entry
part puzzle/lookups, puzzle/needing, puzzle/moving, puzzle/shifting, puzzle/removing

pub type Puzzle {
  pub title: Text = "",
  pub readonly entries: Map<Id, Entry> = Map(),
  next_id: Id = 1,
  pub readonly has_short_references: Bool = false,
}
  // No place belongs to two entries, or to one entry twice.
  // allow(slow-guard): a crossword has dozens of entries, and there are under 2,000 places.
  claim every a, first in @entries {
    every b, second in @entries { a == b or are_apart(first.places, second.places) }
  }
  claim every _, entry in @entries { has_no_repeats(entry.places) }
  // Every mention is of an entry that's in the puzzle, or of one of its several places.
  claim every _, entry in @entries {
    every piece in entry.clue { is_sound(piece, @entries) }
  }
  claim every id, _ in @entries { id < @next_id }

pub Puzzle is Json { is_saved = true }

fn are_apart(first: [Place], second: [Place]) -> Bool { first.all(place => not second.has(place)) }

fn has_no_repeats(places: [Place]) -> Bool {
  every j in 0..places.size {
    every i in 0..j { places[i] != places[j] }
  }
}

fn is_sound(piece: Piece, entries: Map<Id, Entry>) -> Bool {
  match piece {
    :mention(id) => entries.has(id)
    :part(part) => entries.get(part.id) is some(entry)
      and entry.places.size > 1
      and 0 <= part.index < entry.places.size
    else => true
  }
}

pub fn Puzzle.new(title: Str = "") -> Puzzle { Puzzle { title } }

// Returns none if the place is taken.
pub fn Puzzle.add(edit self, place: Place, answer: Str = "") -> Id? {
  claim (result is none) == (old @at(place) is not none)
  claim every id, entry in old @entries { @entries.get(id) == entry }
  claim if result is some(id) { @entries.get(id) == Entry { places: [place], answer } }
  claim if result is some(id) {
    not old @entries.has(id) and differ_only_in(id, old self, self)
  }

  claim if result is none { identical(self, old self) }

  if @at(place) is not none { return none }
  id = @unused_id()
  if id == @next_id { @next_id += 1 }
  @entries[id] = Entry { places: [place], answer }
  id
}

// A file that was edited by hand may have no ids left above its own, but there's room below.
fn Puzzle.unused_id(self) -> Id {
  claim not @entries.has(result) and result <= @next_id and result < Int.max_value()

  if @next_id < Int.max_value() { return @next_id }
  for id in 0..=@entries.size {
    if not @entries.has(id) { return id }
  }

  panic("there are fewer entries than that")
}

pub fn Puzzle.set_short_references(edit self, is_on: Bool) {
  // No clue is rewritten, so switching back gives the very same puzzle.
  claim identical(self, Puzzle { ..old self, has_short_references: is_on })

  @has_short_references = is_on
}

pub fn Puzzle.set_answer(edit self, id: Id, answer: Str) {
  require @entries.has(id)
  claim @entries.get(id) == (old @entries).get(id).map(entry => Entry { ..entry, answer })
  claim differ_only_in(id, old self, self)

  @entries[id].answer = answer
}

pub fn Puzzle.set_unaided(edit self, id: Id, is_unaided: Bool) {
  require @entries.has(id)
  claim @entries.get(id) == (old @entries).get(id).map(entry => Entry { ..entry, is_unaided })
  claim differ_only_in(id, old self, self)

  @entries[id].is_unaided = is_unaided
}

pub fn Puzzle.set_clue(edit self, id: Id, take clue: List<Piece>) {
  require @entries.has(id)
  require clue.all(piece => is_sound(piece, @entries))
  claim @entries.get(id) == (old @entries).get(id).map(entry => Entry { ..entry, clue: old clue })
  claim differ_only_in(id, old self, self)

  @entries[id].clue = clue
}

// Adds a place at the end of an entry. It returns false if that's taken, or the entry has no room.
pub fn Puzzle.add_place(edit self, id: Id, place: Place) -> Bool {
  require @entries.has(id)
  claim result == (old @at(place) is none and old @entry(id).places.size < 12)
  claim if result {
    @entry(id).places == old @entry(id).places + [place]
      and @entries.get(id) == Entry { ..old @entry(id), places: @entry(id).places }
      and differ_only_in(id, old self, self)
  } else {
    identical(self, old self)
  }

  if @at(place) is not none or @entry(id).places.size == max_places { return false }
  @entries[id].places = @entry(id).places + [place]
  true
}

spec fn have_same_settings(before: Puzzle, after: Puzzle) -> Bool {
  after.title == before.title and after.has_short_references == before.has_short_references
}

// Whether two puzzles have the same settings and the same entries, apart from this one.
spec fn differ_only_in(id: Id, before: Puzzle, after: Puzzle) -> Bool {
  have_same_settings(before, after) and every other: Id {
    other == id or after.entries.get(other) == before.entries.get(other)
  }
}

// Whether two puzzles have the same settings, clues, answers and parts, wherever those parts are.
spec fn differ_only_in_numbering(before: Puzzle, after: Puzzle) -> Bool {
  have_same_settings(before, after)
    and every id: Id { after.entries.has(id) == before.entries.has(id) }
    and every id, entry in before.entries {
      after.entries.get(id) is some(now)
        and now == Entry { ..entry, places: now.places }
        and now.places.size == entry.places.size
    }
}
