// One answer, with its places and its clue.
part of puzzle

pub data Entry {
  places: Places,
  answer: Text = "",
  clue: List<Piece> = [],
  is_unaided: Bool = false,
}

// What to call an entry, even before it has an answer.
pub fn Entry.name(self) -> Text {
  if @answer.is_blank() or @answer.has('?') { @places[0].long() } else { @answer }
}

pub fn Entry.long_places(self) -> Text { @places.map(place => place.long()).join(", ") }

pub fn Entry.short_places(self) -> Text { @places.map(place => place.short()).join(",") }

pub fn Entry.parts(self, id: Id) -> List<Part> {
  claim every part: Part {
    result.has(part) == (part.id == id and 0 <= part.index < @places.size)
  }

  claim result.all_distinct(part => part)

  var parts = List<Part>()
  for index in 0..@places.size { parts.push(Part { id, index }) }

  parts
}

pub fn Entry.has_gap(self) -> Bool { @clue.any(piece => piece is :gap(_)) }
