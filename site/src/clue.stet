// A clue holds the identity of each entry that it mentions, and never its number. That's why no
// renumbering can leave a mention out of date.
import json { Json }

pub type Id = Int

pub type Piece =
  | words(Text)
  | mention(Id)
  | gap(Text)  // A mention of something that isn't in the puzzle, with a reminder of what it was.

Piece is Json

// Puts `replacement` wherever the clue mentions this entry.
pub fn replace_mentions(clue: [Piece], id: Id, replacement: Piece) -> List<Piece> {
  claim result.size == clue.size
  claim every i, piece in clue {
    result[i] == if piece == :mention(id) { replacement } else { piece }
  }

  clue.map(piece => if piece == :mention(id) { replacement } else { piece })
}

// The entries that a clue mentions, once each, in the order that it first does.
pub fn mentioned(clue: [Piece]) -> List<Id> {
  claim every id: Id { result.has(id) == clue.has(:mention(id)) }

  var ids = List<Id>()
  for piece in clue {
    if piece is :mention(id) and not ids.has(id) { ids.push(id) }
  }

  ids
}

// The gap that a new mention of `name` should fill: one that it left itself, or else the first.
pub fn gap_for(clue: [Piece], name: Str) -> Int? {
  if clue.find(:gap(name)) is some(own) { return own }
  clue.find_where(piece => piece is :gap(_))
}

// Adds a mention, in a gap if there is one, and otherwise at the end.
pub fn with_mention(take clue: List<Piece>, id: Id, name: Str) -> List<Piece> {
  claim every other: Id {
    result.has(:mention(other)) == (other == id or old clue.has(:mention(other)))
  }

  if gap_for(clue, name) is some(at) {
    clue[at] = :mention(id)
  } else {
    if not clue.is_empty() { clue.push(:words(" ")) }
    clue.push(:mention(id))
  }

  clue
}

// Takes out every mention of an entry, along with the space that set it off.
pub fn without_mentions(clue: [Piece], id: Id) -> List<Piece> {
  claim every other: Id {
    result.has(:mention(other)) == (other != id and clue.has(:mention(other)))
  }

  var kept = List<Piece>()
  for i, piece in clue {
    if piece is :words(words) {
      start = if kept.is_empty() { words.trim_start() } else { words }
      left = if clue.get(i + 1) == Piece.mention(id) { start.trim_end() } else { start }
      if not left.is_empty() { kept.push(:words(left)) }
    } else if piece != :mention(id) {
      kept.push(piece)
    }
  }

  kept
}
