// The puzzle, and every change that can be made to it.
import json { Json }
import ./clue { Id, Part, Piece, lost_part, mentioned, mentions, replace_mentions }
import ./place { Citation, Direction, Number, Place, Places, max_number, max_places }

pub data Entry {
  places: Places,
  answer: Text = "",
  clue: List<Piece> = [],
  is_unaided: Bool = false,
}

Entry is Json {
  version = 2

  fn upgrade(take was: EntryV1) -> Entry {
    Entry { places: [was.label], answer: was.answer, clue: was.clue, is_unaided: was.is_unaided }
  }
}

// An entry as it was saved before it could have several places. Those files call its place a label.
data EntryV1 { label: Place, answer: Text = "", clue: List<Piece> = [], is_unaided: Bool = false }
pub EntryV1 is Json

// What to call an entry, even before it has an answer.
pub fn Entry.name(self) -> Text {
  if @answer.is_blank() or @answer.has('?') { @places[0].long() } else { @answer }
}

pub fn Entry.long_places(self) -> Text { @places.map(place => place.long()).join(", ") }

pub fn Entry.short_places(self) -> Text { @places.map(place => place.short()).join(",") }

pub fn Entry.parts(self, id: Id) -> List<Part> {
  claim every part: Part {
    result.has(part) == (part.id == id and 0 <= part.index < @places.size)
  }

  claim result.all_distinct(part => part)

  var parts = List<Part>()
  for index in 0..@places.size { parts.push(Part { id, index }) }

  parts
}

pub fn Entry.has_gap(self) -> Bool { @clue.any(piece => piece is :gap(_)) }

// An arrow, from an answer to a clue that mentions it.
pub data Arrow { from: Id, to: Id }

pub type Puzzle {
  pub title: Text = "",
  pub readonly entries: Map<Id, Entry> = Map(),
  next_id: Id = 1,
  pub readonly has_short_references: Bool = false,
}
  // No place belongs to two entries, or to one entry twice.
  // allow(slow-guard): a crossword has dozens of entries, and there are under 2,000 places.
  claim every a, first in @entries {
    every b, second in @entries { a == b or are_apart(first.places, second.places) }
  }
  claim every _, entry in @entries { has_no_repeats(entry.places) }
  // Every mention is of an entry that's in the puzzle, or of one of its several places.
  claim every _, entry in @entries {
    every piece in entry.clue { is_sound(piece, @entries) }
  }
  claim every id, _ in @entries { id < @next_id }

pub Puzzle is Json { is_saved = true }

fn are_apart(first: [Place], second: [Place]) -> Bool { first.all(place => not second.has(place)) }

fn has_no_repeats(places: [Place]) -> Bool {
  every j in 0..places.size {
    every i in 0..j { places[i] != places[j] }
  }
}

fn is_sound(piece: Piece, entries: Map<Id, Entry>) -> Bool {
  match piece {
    :mention(id) => entries.has(id)
    :part(part) => entries.get(part.id) is some(entry)
      and entry.places.size > 1
      and 0 <= part.index < entry.places.size
    else => true
  }
}

pub fn Puzzle.new(title: Str = "") -> Puzzle { Puzzle { title } }

pub fn Puzzle.entry(self, id: Id) -> read Entry {
  @entries.get(id) else panic("an id comes from the puzzle that it's used with")
}

// This is none if the puzzle has no such part.
pub fn Puzzle.find_place(self, part: Part) -> Place? {
  entry = try @entries.get(part.id)
  if 0 <= part.index < entry.places.size { entry.places[part.index] } else { none }
}

// Every place belongs to exactly one part of one entry.
pub proof fn one_part_to_a_place(puzzle: Puzzle) {
  claim every a: Part {
    every b: Part {
      if puzzle.find_place(a) is some(place) and puzzle.find_place(b) == place { a == b }
    }
  }
}

pub fn Puzzle.place(self, part: Part) -> Place { @entry(part.id).places[part.index] }

// Every part of every entry.
pub fn Puzzle.parts(self) -> List<Part> {
  claim every part: Part { result.has(part) == (@find_place(part) is not none) }
  claim result.all_distinct(part => part)

  var parts = List<Part>()
  for id, entry in @entries {
    invariant every part: Part {
      parts.has(part) == (@find_place(part) is not none and not _rest.has(part.id))
    }

    parts.append(entry.parts(id))
  }

  parts
}

// The ids in the order of a clue list: across and then down, each by its first place's number.
pub fn Puzzle.in_order(self) -> List<Id> {
  claim every id: Id { result.has(id) == @entries.has(id) }
  claim every j in 0..result.size {
    every i in 0..j {
      is_listed_before(@entries[result[i]].places[0], @entries[result[j]].places[0])
    }
  }

  prove every a, first in @entries {
    every b, second in @entries { a == b or first.places[0] != second.places[0] }
  }

  @entries.keys()
    .sorted_by(id => (Int(@entry(id).places[0].direction), @entry(id).places[0].number))
}

spec fn is_listed_before(a: Place, b: Place) -> Bool {
  if a.direction == b.direction { a.number < b.number } else { a.direction == :across }
}

// The parts that have a line under this heading, once each and in order.
pub fn Puzzle.running(self, direction: Direction) -> List<Part> {
  claim every part: Part {
    result.has(part) == (@find_place(part)?.direction == direction)
  }

  claim every j in 0..result.size {
    every i in 0..j { @place(result[i]).number < @place(result[j]).number }
  }

  found = @parts().filter(part => @place(part).direction == direction)
  prove found.all_distinct(part => part)
  sorted = found.sorted_by(part => @place(part).number)
  prove every part in sorted { @find_place(part)?.direction == direction }
  prove every j in 0..sorted.size {
    every i in 0..j { @find_place(sorted[i]) != @find_place(sorted[j]) }
  } by {
    one_part_to_a_place(self)
  }

  sorted
}

pub fn Puzzle.fitting(self, citation: Citation) -> List<Part> {
  claim every part: Part {
    result.has(part) == (@find_place(part) is some(place) and citation.fits(place))
  }

  proof one_part_to_a_place(self)
  across = Place { number: citation.number, direction: :across }
  down = Place { ..across, direction: :down }
  var parts = List<Part>()
  if citation.fits(across) and @at(across) is some(part) { parts.push(part) }
  if citation.fits(down) and @at(down) is some(part) { parts.push(part) }
  parts
}

// An entry's only part is the whole of it.
pub fn Puzzle.mention_of(self, part: Part) -> Piece {
  claim if @find_place(part) is some(place) {
    is_sound(result, @entries) and places_meant(self, result) == [place]
  }

  if @entry(part.id).places.size == 1 { :mention(part.id) } else { :part(part) }
}

pub fn Puzzle.needs(self, id: Id) -> List<Id> { mentioned(@entry(id).clue) }

pub fn Puzzle.needed_by(self, id: Id) -> List<Id> {
  @in_order().filter(other => mentions(@entry(other).clue, id))
}

pub fn Puzzle.arrows(self) -> List<Arrow> {
  // There's an arrow for every mention, and for nothing else.
  claim every arrow: Arrow {
    result.has(arrow)
      == (@entries.get(arrow.to) is some(entry) and mentions(entry.clue, arrow.from))
  }

  ids = @in_order()
  var arrows = List<Arrow>()
  for i, to in ids {
    invariant every arrow: Arrow {
      arrows.has(arrow)
        == (ids[..i].has(arrow.to)
          and @entries.get(arrow.to) is some(entry)
          and mentions(entry.clue, arrow.from))
    }

    arrows.append(arrows_into(to, @entry(to).clue))
  }

  arrows
}

fn arrows_into(to: Id, clue: [Piece]) -> List<Arrow> {
  claim every arrow: Arrow {
    result.has(arrow) == (arrow.to == to and mentions(clue, arrow.from))
  }

  mentioned(clue).map(from => Arrow { from, to })
}

pub fn Puzzle.at(self, place: Place) -> Part? {
  claim if result is some(part) { @find_place(part) == place }
  claim if result is none {
    every _, entry in @entries { not entry.places.has(place) }
  }

  for id, entry in @entries {
    if entry.places.find(place) is some(index) { return Part { id, index } }
  }

  none
}

// A place for a new entry, which follows the highest so far if there's room.
pub fn Puzzle.free_place(self) -> Place? {
  highest = @parts().map(part => Int(@place(part).number)).max() else 0
  for tried in 0..max_number {
    for direction in Direction.all {
      place = Place { number: (highest + tried) % max_number + 1, direction }
      if @at(place) is none { return place }
    }
  }

  none
}

// How this part's place is printed.
pub fn Puzzle.cite(self, part: Part) -> Citation {
  require @find_place(part) is not none

  // A solver who follows it arrives at that part, and at no other.
  claim every id, entry in @entries {
    every index, place in entry.places { result.fits(place) == (Part { id, index } == part) }
  }

  own = @place(part)
  crossing = Place { ..own, direction: if own.direction == :across { :down } else { :across } }
  Citation {
    number: own.number,
    direction: if @at(crossing) is none { none } else { own.direction },
  }
}

// Returns none if the place is taken.
pub fn Puzzle.add(edit self, place: Place, answer: Str = "") -> Id? {
  claim (result is none) == (old @at(place) is not none)
  claim every id, entry in old @entries { @entries.get(id) == entry }
  claim if result is some(id) { @entries.get(id) == Entry { places: [place], answer } }
  claim if result is some(id) {
    not old @entries.has(id) and differ_only_in(id, old self, self)
  }

  claim if result is none { identical(self, old self) }

  if @at(place) is not none { return none }
  id = @unused_id()
  if id == @next_id { @next_id += 1 }
  @entries[id] = Entry { places: [place], answer }
  id
}

// A file that was edited by hand may have no ids left above its own, but there's room below.
fn Puzzle.unused_id(self) -> Id {
  claim not @entries.has(result) and result <= @next_id and result < Int.max_value()

  if @next_id < Int.max_value() { return @next_id }
  for id in 0..=@entries.size {
    if not @entries.has(id) { return id }
  }

  panic("there are fewer entries than that")
}

spec fn have_same_settings(before: Puzzle, after: Puzzle) -> Bool {
  after.title == before.title and after.has_short_references == before.has_short_references
}

// Whether two puzzles have the same settings and the same entries, apart from this one.
spec fn differ_only_in(id: Id, before: Puzzle, after: Puzzle) -> Bool {
  have_same_settings(before, after) and every other: Id {
    other == id or after.entries.get(other) == before.entries.get(other)
  }
}

pub fn Puzzle.set_short_references(edit self, is_on: Bool) {
  // No clue is rewritten, so switching back gives the very same puzzle.
  claim identical(self, Puzzle { ..old self, has_short_references: is_on })

  @has_short_references = is_on
}

pub fn Puzzle.set_answer(edit self, id: Id, answer: Str) {
  require @entries.has(id)
  claim @entries.get(id) == (old @entries).get(id).map(entry => Entry { ..entry, answer })
  claim differ_only_in(id, old self, self)

  @entries[id].answer = answer
}

pub fn Puzzle.set_unaided(edit self, id: Id, is_unaided: Bool) {
  require @entries.has(id)
  claim @entries.get(id) == (old @entries).get(id).map(entry => Entry { ..entry, is_unaided })
  claim differ_only_in(id, old self, self)

  @entries[id].is_unaided = is_unaided
}

pub fn Puzzle.set_clue(edit self, id: Id, take clue: List<Piece>) {
  require @entries.has(id)
  require clue.all(piece => is_sound(piece, @entries))
  claim @entries.get(id) == (old @entries).get(id).map(entry => Entry { ..entry, clue: old clue })
  claim differ_only_in(id, old self, self)

  @entries[id].clue = clue
}

// Adds a place at the end of an entry. It returns false if that's taken, or the entry has no room.
pub fn Puzzle.add_place(edit self, id: Id, place: Place) -> Bool {
  require @entries.has(id)
  claim result == (old @at(place) is none and old @entry(id).places.size < 12)
  claim if result {
    @entry(id).places == old @entry(id).places + [place]
      and @entries.get(id) == Entry { ..old @entry(id), places: @entry(id).places }
      and differ_only_in(id, old self, self)
  } else {
    identical(self, old self)
  }

  if @at(place) is not none or @entry(id).places.size == max_places { return false }
  @entries[id].places = @entry(id).places + [place]
  true
}

// Whether two puzzles have the same settings, clues, answers and parts, wherever those parts are.
spec fn differ_only_in_numbering(before: Puzzle, after: Puzzle) -> Bool {
  have_same_settings(before, after)
    and every id: Id { after.entries.has(id) == before.entries.has(id) }
    and every id, entry in before.entries {
      after.entries.get(id) is some(now)
        and now == Entry { ..entry, places: now.places }
        and now.places.size == entry.places.size
    }
}

// Moves one part to a new place. If another part is there, the two trade places.
pub fn Puzzle.renumber(edit self, part: Part, place: Place) {
  require @find_place(part) is not none
  claim differ_only_in_numbering(old self, self)
  claim every id, entry in old @entries {
    every index, was in entry.places {
      @find_place(Part { id, index })
        == if Part { id, index } == part {
          place
        } else if was == place {
          old @place(part)
        } else {
          was
        }
    }
  }

  vacated = @place(part)
  if @at(place) is some(holder) { @entries[holder.id].places[holder.index] = vacated }
  @entries[part.id].places[part.index] = place
}

// The moves, in order, that take an entry's parts to those of their `wanted` places that are free.
// One move may free a place for the next.
pub fn Puzzle.free_moves(self, id: Id, wanted: [Place?]) -> List<(Part, Place)> {
  // None of them displaces another entry.
  claim every move in result {
    move.0.id == id
      and every other, entry in @entries { other == id or not entry.places.has(move.1) }
  }

  var places: List<Place> = copy @entry(id).places, moves = List<(Part, Place)>()
  count = places.size
  for _ in 0..count {
    for index in 0..count {
      place = wanted[index] else continue
      if places.has(place) or (@at(place) is some(holder) and holder.id != id) { continue }
      places[index] = place
      moves.push((Part { id, index }, place))
    }
  }

  moves
}

spec fn shifted(place: Place, first: Int, distance: Int) -> Int {
  if place.number < first { place.number } else { place.number + distance }
}

// Whether `shift` would leave every part with a valid place of its own.
pub fn Puzzle.can_shift(self, first: Number, distance: Int) -> Bool {
  claim result == every _, entry in @entries {
    every one in entry.places {
      1 <= shifted(one, first, distance) <= 999 and every _, second in @entries {
        every other in second.places {
          one == other
            or one.direction != other.direction
            or shifted(one, first, distance) != shifted(other, first, distance)
        }
      }
    }
  }

  @entries.all((_, entry) => entry.places.all(moved => {
    if moved.number < first { return true }
    number = Number.of(moved.number + distance) else return false
    number >= first or @at(Place { ..moved, number }) is none
  }))
}

// Moves every number from `first` on, as when the grid gains or loses a numbered square.
pub fn Puzzle.shift(edit self, first: Number, distance: Int) {
  require @can_shift(first, distance)
  claim differ_only_in_numbering(old self, self)
  claim every id, entry in old @entries {
    every index, was in entry.places {
      @find_place(Part { id, index }) is some(now)
        and now.direction == was.direction
        and now.number == was.number + (if was.number < first { 0 } else { distance })
    }
  }

  var moved = Map<Id, Entry>()
  for id, entry in @entries {
    invariant every other: Id {
      moved.has(other) == (@entries.has(other) and not _rest.has(other))
    }

    invariant every other, now in moved {
      now == Entry { ..@entries[other], places: now.places }
        and are_shifted(@entries[other].places, now.places, first, distance)
    }

    moved[id] = Entry { ..entry, places: shifted_places(entry.places, first, distance) }
  }

  prove every a, one in moved {
    every b, other in moved {
      every i in 0..one.places.size {
        every j in 0..other.places.size {
          if one.places[i] == other.places[j] { @entries[a].places[i] == @entries[b].places[j] }
        }
      }
    }
  }

  prove every a, one in moved {
    every b, other in moved { a == b or are_apart(one.places, other.places) }
  }

  @entries = moved
}

spec fn are_shifted(before: [Place], after: [Place], first: Int, distance: Int) -> Bool {
  after.size == before.size and every i in 0..before.size {
    after[i].direction == before[i].direction
      and after[i].number == shifted(before[i], first, distance)
  }
}

fn shifted_places(places: Places, first: Number, distance: Int) -> Places {
  claim are_shifted(places, result, first, distance)

  places.map(place => {
    if place.number < first { place } else { Place { ..place, number: place.number + distance } }
  })
}

// The places that a mention sends a solver to.
spec fn places_meant(puzzle: Puzzle, piece: Piece) -> [Place] {
  match piece {
    :mention(id) => if puzzle.entries.get(id) is some(entry) { entry.places } else { [] }
    :part(part) => if puzzle.find_place(part) is some(place) { [place] } else { [] }
    else => []
  }
}

// Removes one of an entry's several places, and leaves a gap wherever that part was mentioned.
pub fn Puzzle.remove_place(edit self, part: Part) {
  require is_sound(:part(part), @entries)
  claim have_same_settings(old self, self)
  claim every id: Id { @entries.has(id) == old @entries.has(id) }
  claim every id, was in old @entries {
    @entries.get(id) is some(now)
      and now == Entry { ..was, places: now.places, clue: now.clue }
      and now.places == (if id == part.id { was.places.without(part.index) } else { was.places })
      and now.clue.size == was.clue.size
  }

  // A mention of another of its parts still leads to that part's place, and to no other.
  claim every id, was in old @entries {
    every i, piece in was.clue {
      now = @entries[id].clue[i]
      if piece == :part(part) {
        now is :gap(_)
      } else if piece is :part(other) and other.id == part.id {
        now.needed() == part.id and places_meant(self, now) == places_meant(old self, piece)
      } else {
        now == piece
      }
    }
  }

  gap = lost_part(@entry(part.id).name())
  leaves_one = @entry(part.id).places.size == 2
  var kept = Map<Id, Entry>()
  for id, entry in @entries {
    invariant every other: Id {
      kept.has(other) == (@entries.has(other) and not _rest.has(other))
    }

    invariant every other, now in kept {
      was = @entries[other]
      now == Entry { ..was, clue: now.clue }
        and now.clue.size == was.clue.size
        and every i, piece in now.clue {
          piece == after_removal(was.clue[i], part, gap, leaves_one)
        }
    }

    kept[id] = Entry { ..entry, clue: clue_after_removal(entry.clue, part, gap, leaves_one) }
  }

  var places: List<Place> = @entry(part.id).places
  _ = places.remove(part.index)
  prove every place in places { @entries[part.id].places.has(place) }
  prove has_no_repeats(places)
  prove every id, entry in @entries {
    id == part.id or (are_apart(places, entry.places) and are_apart(entry.places, places))
  }

  kept[part.id].places = places
  @entries = kept
}

fn clue_after_removal(clue: [Piece], removed: Part, gap: Piece, leaves_one: Bool) -> List<Piece> {
  claim result.size == clue.size
  claim every i, piece in result { piece == after_removal(clue[i], removed, gap, leaves_one) }

  clue.map(piece => after_removal(piece, removed, gap, leaves_one))
}

fn after_removal(piece: Piece, removed: Part, gap: Piece, leaves_one: Bool) -> Piece {
  :part(part) = piece else return piece
  if part.id != removed.id { return piece }
  if part == removed { return gap }
  if leaves_one { return :mention(part.id) }
  if part.index < removed.index { piece } else { :part(Part { ..part, index: part.index - 1 }) }
}

// Removes an entry, and leaves a gap wherever it was mentioned.
pub fn Puzzle.delete(edit self, id: Id) {
  require @entries.has(id)
  claim have_same_settings(old self, self)
  claim every other: Id {
    @entries.has(other) == (other != id and old @entries.has(other))
  }

  claim every other, entry in old @entries {
    other == id
      or @entries.get(other)
        == Entry { ..entry, clue: replace_mentions(entry.clue, id, :gap(old @entry(id).name())) }
  }

  gap = Piece.gap(@entry(id).name())
  var kept = Map<Id, Entry>()
  for other, entry in @entries {
    invariant every one: Id {
      kept.has(one) == (one != id and @entries.has(one) and not _rest.has(one))
    }

    invariant every one, now in kept {
      now == Entry { ..@entries[one], clue: replace_mentions(@entries[one].clue, id, gap) }
    }

    if other != id {
      kept[other] = Entry { ..entry, clue: replace_mentions(entry.clue, id, gap) }
    }
  }

  @entries = kept
}
