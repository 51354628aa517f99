// Finds the circles that leave a solver no way in.
import graph
import ./clue { Id, mentioned }
import ./puzzle { Puzzle }
import ./reach { Steps }

// Each circle is a group of unreachable entries that all wait on one another. Its members are in
// the order that the arrows lead round, and a circle comes after any that it waits on.
pub fn closed_circles(puzzle: Puzzle, steps: Steps) -> List<List<Id>> {
  stuck_groups(puzzle, steps).filter(group => is_circle(puzzle, group))
}

// All the unreachable entries, as circles and single entries, each after those that it waits on.
pub fn stuck_groups(puzzle: Puzzle, steps: Steps) -> List<List<Id>> {
  stuck = puzzle.in_order().filter(id => not steps.has(id))
  waits = stuck.flat_map(id => {
    puzzle.needs(id).filter(needed => not steps.has(needed)).map(needed => (id, needed))
  })

  graph.strongly_connected_components(stuck, waits).map(group => in_arrow_order(puzzle, group))
}

pub fn is_circle(puzzle: Puzzle, group: [Id]) -> Bool {
  group.size > 1 or group.any(id => puzzle.needs(id).has(id))
}

fn in_arrow_order(puzzle: Puzzle, group: [Id]) -> List<Id> {
  var left = puzzle.in_order().filter(id => group.has(id))
  var ordered: List<Id> = [left.remove(0)]
  while not left.is_empty() {
    last = ordered[ordered.size - 1]
    ordered.push(left.remove(left.find_where(id => puzzle.needs(id).has(last)) else 0))
  }

  ordered
}
