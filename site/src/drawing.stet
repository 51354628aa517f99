// Where a drawn arrow's mention goes in a clue.
import ./clue { Id, Piece, lost_part, mentions }
import ./lengths { split_typed_lengths }
import ./puzzle { Entry }

const space = Piece.words(" ")

// The mention fills a gap, or else goes at the end, but before any lengths that were typed there.
pub fn with_arrow(entry: Entry, id: Id, name: Str) -> List<Piece> {
  claim every other: Id {
    mentions(result, other) == (other == id or mentions(entry.clue, other))
  }

  // It takes the place of one gap at most. Every word, and every other gap, stays where it was.
  claim if gap_for(entry.clue, name) is some(at) {
    result == entry.clue.with_item_at(at, :mention(id))
  }

  // With no gap, it adds only the mention and the spaces that set it off.
  claim if not entry.has_gap() and split_typed_lengths(entry) returns (wording, lengths) {
    if not lengths.is_empty() {
      result == wording + [Piece.mention(id), space] + lengths
        or result == wording + [space, Piece.mention(id), space] + lengths
    } else if entry.clue.is_empty() {
      result == [:mention(id)]
    } else {
      result == entry.clue + [space, Piece.mention(id)]
    }
  }

  mention = Piece.mention(id)
  if gap_for(entry.clue, name) is some(at) {
    var filled = copy entry.clue
    filled[at] = mention
    return filled
  }

  (wording, lengths) = split_typed_lengths(entry)
  if lengths.is_empty() {
    if entry.clue.is_empty() { [mention] } else { entry.clue + [space, mention] }
  } else if is_empty_or_ends_with_space(wording) {
    wording + [mention, space] + lengths
  } else {
    wording + [space, mention, space] + lengths
  }
}

// The gap that a new mention of `name` should fill: one that it left itself, or else one that a
// part of it left, or else the first.
fn gap_for(clue: [Piece], name: Str) -> Int? {
  claim (result is none) == every piece in clue { piece is not :gap(_) }
  claim if result is some(at) {
    0 <= at < clue.size
      and clue[at] is :gap(_)
      and (clue[at] == :gap(name) or not clue.has(:gap(name)))
  }

  if clue.find(:gap(name)) is some(own) { return own }
  if clue.find(lost_part(name)) is some(own) { return own }
  clue.find_where(piece => piece is :gap(_))
}

fn is_empty_or_ends_with_space(wording: [Piece]) -> Bool {
  last = wording.last_where(piece => piece != :words("")) else return true
  last is :words(words) and words.ends_with(" ")
}
