// Turns a pasted clue's blanks into gaps, and its numbers into mentions.
import ../clue { Id, Part, Piece }
import ../loose { LooseNumber, linked, loose_numbers }
import ../notation { read_clue }
import ../place { Direction }
import ../printing { printed_gap }
import ../puzzle { Entry, Puzzle }
import ../scanning { Span }
import ./loose_lists { LooseList, loose_lists }

// Reads a clue, and links each list of places in it that it safely can, and then each other number.
pub fn read_wording(puzzle: Puzzle, id: Id, wording: Str) -> List<Piece> {
  var clue = List<Piece>()
  for i, between_gaps in wording.split_text(printed_gap).list() {
    if i > 0 { clue.push(:gap("")) }
    clue.append(read_clue(puzzle, between_gaps, is_pasted: true))
  }

  // The lengths are already off, so it has no answer for any other number to match.
  var entry = Entry { places: puzzle.entry(id).places, clue }
  while next_link(puzzle, entry) is some((span, mention)) {
    entry.clue = linked(entry.clue, span, mention)
  }

  entry.clue
}

// The next span that can be linked, and its mention.
fn next_link(puzzle: Puzzle, entry: Entry) -> (Span, Piece)? {
  lists = loose_lists(puzzle, entry)
  for list in lists {
    if list.entries is [id] and is_safe_to_link_whole(puzzle, list, id) {
      return (list.span, :mention(id))
    }
  }

  for loose in loose_numbers(puzzle, entry) {
    [part] = loose.fits else continue
    if is_safe_to_link(puzzle, loose, part) and not lists.any(list => list.covers(loose)) {
      return (loose.span, puzzle.mention_of(part))
    }
  }

  none
}

fn is_safe_to_link_whole(puzzle: Puzzle, list: LooseList, id: Id) -> Bool {
  every index, loose in list.numbers { is_safe_to_link(puzzle, loose, Part { id, index }) }
}

// Whether it fits this part, and any whole "across" or "down" in it would still be printed.
fn is_safe_to_link(puzzle: Puzzle, loose: LooseNumber, part: Part) -> Bool {
  has_word = Direction.all.any(direction => loose.text.lower_ascii().contains(direction.name))
  loose.fits.has(part) and (not has_word or puzzle.cite(part).direction is not none)
}
