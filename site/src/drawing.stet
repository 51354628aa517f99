// Where a drawn arrow's mention goes in a clue.
import ./clue { Id, Piece, mentions, with_mention }
import ./printing { split_off_lengths }
import ./puzzle { Entry }

const space = Piece.words(" ")

// The mention fills a gap, or else goes at the end, but before any lengths that were typed there.
pub fn with_arrow(entry: Entry, id: Id, name: Str) -> List<Piece> {
  claim every other: Id {
    mentions(result, other) == (other == id or mentions(entry.clue, other))
  }

  // Before lengths, it adds only the mention and the spaces that set it off.
  claim if split_off_lengths(entry) returns (wording, lengths) {
    if entry.has_gap() or lengths.is_empty() {
      if with_mention(entry.clue, id, name) returns drawn { result == drawn }
    } else {
      result == wording + [Piece.mention(id), space] + lengths
        or result == wording + [space, Piece.mention(id), space] + lengths
    }
  }

  (wording, lengths) = split_off_lengths(entry)
  if entry.has_gap() or lengths.is_empty() { return with_mention(entry.clue, id, name) }
  if needs_space_after(wording) {
    wording + [space, Piece.mention(id), space] + lengths
  } else {
    wording + [Piece.mention(id), space] + lengths
  }
}

fn needs_space_after(wording: [Piece]) -> Bool {
  last = wording.last_where(piece => piece != :words("")) else return false
  not (last is :words(words) and words.ends_with(" "))
}
