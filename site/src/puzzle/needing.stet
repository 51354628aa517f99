// Which entries need which others.
part of puzzle

// An arrow, from an answer to a clue that mentions it.
pub data Arrow { from: Id, to: Id }

pub fn Puzzle.needs(self, id: Id) -> List<Id> { mentioned(@entry(id).clue) }

pub fn Puzzle.needed_by(self, id: Id) -> List<Id> {
  @in_order().filter(other => mentions(@entry(other).clue, id))
}

pub fn Puzzle.arrows(self) -> List<Arrow> {
  // There's an arrow for every mention, and for nothing else.
  claim every arrow: Arrow {
    result.has(arrow)
      == (@entries.get(arrow.to) is some(entry) and mentions(entry.clue, arrow.from))
  }

  ids = @in_order()
  var arrows = List<Arrow>()
  for i, to in ids {
    invariant every arrow: Arrow {
      arrows.has(arrow)
        == (ids[..i].has(arrow.to)
          and @entries.get(arrow.to) is some(entry)
          and mentions(entry.clue, arrow.from))
    }

    arrows.append(arrows_into(to, @entry(to).clue))
  }

  arrows
}

fn arrows_into(to: Id, clue: [Piece]) -> List<Arrow> {
  claim every arrow: Arrow {
    result.has(arrow) == (arrow.to == to and mentions(clue, arrow.from))
  }

  mentioned(clue).map(from => Arrow { from, to })
}
