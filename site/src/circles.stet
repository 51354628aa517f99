// Finds the circles that leave a solver no way in.
import graph
import ./clue { Id, mentioned }
import ./puzzle { Puzzle }
import ./reach { Steps }

// Each circle is a group of unreachable entries that all wait on one another. Its members are in
// the order that the arrows lead round, and a circle comes after any that it waits on.
pub fn closed_circles(puzzle: Puzzle, steps: Steps) -> List<List<Id>> {
  groups_among(puzzle, unreachable(puzzle, steps)).filter(group => is_circle(puzzle, group))
}

// Splits entries into circles and single entries, and puts each after those that it waits on.
pub fn groups_among(puzzle: Puzzle, ids: [Id]) -> List<List<Id>> {
  groups = graph.strongly_connected_components(ids, waits_among(puzzle, ids))
  groups.map(group => in_arrow_order(puzzle, group))
}

// Splits the unreachable entries into clusters that have no arrows between them.
pub fn stuck_clusters(puzzle: Puzzle, steps: Steps) -> List<List<Id>> {
  stuck = unreachable(puzzle, steps)
  waits = waits_among(puzzle, stuck)
  graph.strongly_connected_components(stuck, waits + waits.map(((a, b)) => (b, a)))
}

fn unreachable(puzzle: Puzzle, steps: Steps) -> List<Id> {
  puzzle.in_order().filter(id => not steps.has(id))
}

fn waits_among(puzzle: Puzzle, ids: [Id]) -> List<(Id, Id)> {
  ids.flat_map(id => puzzle.needs(id).filter(needed => ids.has(needed)).map(needed => (id, needed)))
}

fn is_circle(puzzle: Puzzle, group: [Id]) -> Bool {
  group.size > 1 or group.any(id => puzzle.needs(id).has(id))
}

fn in_arrow_order(puzzle: Puzzle, group: [Id]) -> List<Id> {
  var left = puzzle.in_order().filter(id => group.has(id))
  var ordered: List<Id> = [left.remove(0)]
  while not left.is_empty() {
    last = ordered[ordered.size - 1]
    ordered.push(left.remove(left.find_where(id => puzzle.needs(id).has(last)) else 0))
  }

  ordered
}
