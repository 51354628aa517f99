// A clue holds the identity of each entry that it mentions, and never its number. That's why no
// renumbering can leave a mention out of date.
import json { Json }

pub type Id = Int

pub type Piece =
  | words(Text)
  | mention(Id)
  | gap(Text)  // A mention of something that isn't in the puzzle, with a reminder of what it was.

Piece is Json

// Puts `replacement` wherever the clue mentions this entry.
pub fn replace_mentions(clue: [Piece], id: Id, replacement: Piece) -> List<Piece> {
  claim result.size == clue.size
  claim every i, piece in clue {
    result[i] == if piece == :mention(id) { replacement } else { piece }
  }

  clue.map(piece => if piece == :mention(id) { replacement } else { piece })
}

// The entries that a clue mentions, once each, in the order that it first does.
pub fn mentioned(clue: [Piece]) -> List<Id> {
  var ids = List<Id>()
  for piece in clue {
    if piece is :mention(id) and not ids.has(id) { ids.push(id) }
  }

  ids
}
