// The puzzle, and every change that can be made to it.
import json { Json }
import ./clue { Id, Piece, mentioned, replace_mentions }
import ./label { Citation, Direction, Label, Number, max_number }

pub data Entry { label: Label, answer: Text = "", clue: List<Piece> = [], is_unaided: Bool = false }
Entry is Json

// What to call an entry, even before it has an answer.
pub fn Entry.name(self) -> Text {
  if @answer.is_blank() or @answer.has('?') { @label.long() } else { @answer }
}

pub fn Entry.has_gap(self) -> Bool { @clue.any(piece => piece is :gap(_)) }

// An arrow, from an answer to a clue that mentions it.
pub data Link { from: Id, to: Id }

pub type Puzzle {
  pub title: Text = "",
  pub readonly entries: Map<Id, Entry> = Map(),
  next_id: Id = 1,
}
  // No two entries have the same number and direction.
  // allow(slow-guard): a crossword has dozens of entries, and there are under 2,000 labels.
  claim every a, first in @entries {
    every b, second in @entries { a == b or first.label != second.label }
  }
  // Every mention is of an entry that's in the puzzle.
  claim every _, entry in @entries {
    every piece in entry.clue { is_sound(piece, @entries) }
  }
  claim every id, _ in @entries { id < @next_id }

pub Puzzle is Json

fn is_sound(piece: Piece, entries: Map<Id, Entry>) -> Bool {
  if piece is :mention(id) { entries.has(id) } else { true }
}

pub fn Puzzle.new(title: Str = "") -> Puzzle { Puzzle { title } }

pub fn Puzzle.entry(self, id: Id) -> read Entry {
  @entries.get(id) else panic("an id comes from the puzzle that it's used with")
}

// The ids in the order of a clue list: across and then down, each by number.
pub fn Puzzle.in_order(self) -> List<Id> {
  claim every id: Id { result.has(id) == @entries.has(id) }
  claim every j in 0..result.size {
    every i in 0..j {
      is_listed_before(@entries[result[i]].label, @entries[result[j]].label)
    }
  }

  @entries.keys().sorted_by(id => (Int(@entry(id).label.direction), @entry(id).label.number))
}

spec fn is_listed_before(a: Label, b: Label) -> Bool {
  if a.direction == b.direction { a.number < b.number } else { a.direction == :across }
}

pub fn Puzzle.running(self, direction: Direction) -> List<Id> {
  claim every id: Id {
    result.has(id) == (@entries.get(id)?.label.direction == direction)
  }

  claim every i in 1..result.size {
    @entries[result[i - 1]].label.number < @entries[result[i]].label.number
  }

  @in_order().filter(id => @entry(id).label.direction == direction)
}

pub fn Puzzle.fitting(self, citation: Citation) -> List<Id> {
  @in_order().filter(id => citation.fits(@entry(id).label))
}

pub fn Puzzle.needs(self, id: Id) -> List<Id> { mentioned(@entry(id).clue) }

pub fn Puzzle.needed_by(self, id: Id) -> List<Id> {
  @in_order().filter(other => @entry(other).clue.has(:mention(id)))
}

pub fn Puzzle.links(self) -> List<Link> {
  // There's an arrow for every mention, and for nothing else.
  claim every link: Link {
    result.has(link)
      == (@entries.get(link.to) is some(entry) and entry.clue.has(:mention(link.from)))
  }

  @in_order().flat_map(to => links_into(to, @entry(to).clue))
}

fn links_into(to: Id, clue: [Piece]) -> List<Link> {
  claim every link: Link {
    result.has(link) == (link.to == to and clue.has(:mention(link.from)))
  }

  mentioned(clue).map(from => Link { from, to })
}

pub fn Puzzle.at(self, label: Label) -> Id? {
  claim if result is some(id) { @entries.get(id)?.label == label }
  claim if result is none {
    every _, entry in @entries { entry.label != label }
  }

  for id, entry in @entries {
    if entry.label == label { return id }
  }

  none
}

// A label for a new entry, which follows the highest so far if there's room.
pub fn Puzzle.free_label(self) -> Label? {
  highest = @entries.map((_, entry) => Int(entry.label.number)).max() else 0
  for tried in 0..max_number {
    for direction in Direction.all {
      label = Label { number: (highest + tried) % max_number + 1, direction }
      if @at(label) is none { return label }
    }
  }

  none
}

// How a clue prints its mention of this entry.
pub fn Puzzle.cite(self, id: Id) -> Citation {
  require @entries.has(id)

  // A solver who follows it arrives at that entry, and at no other.
  claim every other, entry in @entries { result.fits(entry.label) == (other == id) }

  label = @entry(id).label
  is_shared = @entries.any((other, entry) => other != id and entry.label.number == label.number)
  Citation { number: label.number, direction: if is_shared { label.direction } else { none } }
}

// Returns none if the label is taken.
pub fn Puzzle.add(edit self, label: Label, answer: Str = "") -> Id? {
  claim (result is none) == (old @at(label) is not none)
  claim every id, entry in old @entries { @entries.get(id) == entry }
  claim if result is some(id) { @entries.get(id) == Entry { label, answer } }
  claim if result is some(id) {
    not old @entries.has(id) and differ_only_in(id, old self, self)
  }

  claim if result is none { identical(self, old self) }

  if @at(label) is not none { return none }
  id = @unused_id()
  if id == @next_id { @next_id += 1 }
  @entries[id] = Entry { label, answer }
  id
}

// A file that was edited by hand may have no ids left above its own, but there's room below.
fn Puzzle.unused_id(self) -> Id {
  claim not @entries.has(result) and result <= @next_id and result < Int.max_value()

  if @next_id < Int.max_value() { return @next_id }
  for id in 0..=@entries.size {
    if not @entries.has(id) { return id }
  }

  panic("there are fewer entries than that")
}

// Whether two puzzles have the same title and the same entries, apart from this one.
spec fn differ_only_in(id: Id, before: Puzzle, after: Puzzle) -> Bool {
  after.title == before.title and every other: Id {
    other == id or after.entries.get(other) == before.entries.get(other)
  }
}

pub fn Puzzle.set_answer(edit self, id: Id, answer: Str) {
  require @entries.has(id)
  claim @entries.get(id) == (old @entries).get(id).map(entry => Entry { ..entry, answer })
  claim differ_only_in(id, old self, self)

  @entries[id].answer = answer
}

pub fn Puzzle.set_unaided(edit self, id: Id, is_unaided: Bool) {
  require @entries.has(id)
  claim @entries.get(id) == (old @entries).get(id).map(entry => Entry { ..entry, is_unaided })
  claim differ_only_in(id, old self, self)

  @entries[id].is_unaided = is_unaided
}

pub fn Puzzle.set_clue(edit self, id: Id, take clue: List<Piece>) {
  require @entries.has(id)
  require clue.all(piece => is_sound(piece, @entries))
  claim @entries.get(id) == (old @entries).get(id).map(entry => Entry { ..entry, clue: old clue })
  claim differ_only_in(id, old self, self)

  @entries[id].clue = clue
}

// Gives an entry a new label. If another entry has that one, the two trade places.
pub fn Puzzle.renumber(edit self, id: Id, label: Label) {
  require @entries.has(id)
  claim @title == old @title
  claim @entries.size == old @entries.size
  claim @entries.get(id) == Entry { ..old @entry(id), label }
  claim every other, entry in old @entries {
    if other != id {
      @entries.get(other)
        == if entry.label == label { Entry { ..entry, label: old @entry(id).label } } else { entry }
    }
  }

  vacated = @entry(id).label
  if @at(label) is some(holder) { @entries[holder].label = vacated }
  @entries[id].label = label
}

spec fn shifted(label: Label, first: Int, distance: Int) -> Int {
  if label.number < first { label.number } else { label.number + distance }
}

// Whether `shift` would leave every entry with a valid label of its own.
pub fn Puzzle.can_shift(self, first: Number, distance: Int) -> Bool {
  claim result == every a, one in @entries {
    1 <= shifted(one.label, first, distance) <= 999 and every b, other in @entries {
      a == b
        or one.label.direction != other.label.direction
        or shifted(one.label, first, distance) != shifted(other.label, first, distance)
    }
  }

  @entries.all((_, moved) => {
    number = moved.label.number + distance
    is_free = not @entries.any((_, other) => {
      other.label.number == number < first and other.label.direction == moved.label.direction
    })

    moved.label.number < first or (1 <= number <= max_number and is_free)
  })
}

// Moves every number from `first` on, as when the grid gains or loses a numbered square.
pub fn Puzzle.shift(edit self, first: Number, distance: Int) {
  require @can_shift(first, distance)
  claim @title == old @title
  claim every id: Id { @entries.has(id) == old @entries.has(id) }
  claim every id, entry in old @entries {
    after = @entry(id)
    after == Entry { ..entry, label: after.label }
      and after.label.direction == entry.label.direction
      and after.label.number
        == entry.label.number + (if entry.label.number < first { 0 } else { distance })
  }

  for _, edit entry in @entries {
    if entry.label.number >= first { entry.label.number += distance }
  }
}

// Removes an entry, and leaves a gap wherever it was mentioned.
pub fn Puzzle.delete(edit self, id: Id) {
  require @entries.has(id)
  claim @title == old @title
  claim every other: Id {
    @entries.has(other) == (other != id and old @entries.has(other))
  }

  claim every other, entry in old @entries {
    other == id
      or @entries.get(other)
        == Entry { ..entry, clue: replace_mentions(entry.clue, id, :gap(old @entry(id).name())) }
  }

  gap = Piece.gap(@entry(id).name())
  var kept = Map<Id, Entry>()
  for other, entry in @entries {
    if other != id {
      kept[other] = Entry { ..entry, clue: replace_mentions(entry.clue, id, gap) }
    }
  }

  @entries = kept
}
