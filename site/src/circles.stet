// Finds the circles that leave a solver no way in.
import graph
import ./clue { Id }
import ./puzzle { Puzzle }
import ./reach { Steps }
import ./waiting { awaited_by, is_stuck, waiting_is_transitive, waiting_on, waits_on }

// Each circle is a group of unreachable entries that all wait on one another. Its members are in
// the order that the arrows lead round, and a circle comes after any that it waits on.
pub fn closed_circles(puzzle: Puzzle, steps: Steps) -> List<List<Id>> {
  // An entry is named exactly when it waits on itself, and then in just one circle.
  claim every id: Id {
    result.count(circle => circle.has(id)) == if waits_on(puzzle, steps, id, id) { 1 } else { 0 }
  }

  claim every circle in result { is_circle(puzzle, steps, circle) }

  stuck = unreachable(puzzle, steps)
  var circles = List<List<Id>>()
  for i, id in stuck {
    invariant every circle in circles { is_circle(puzzle, steps, circle) }
    invariant every other: Id { circles.count(circle => circle.has(other)) <= 1 }
    invariant every other in stuck[..i] {
      if waits_on(puzzle, steps, other, other) { circles.any(circle => circle.has(other)) }
    }

    if circles.any(circle => circle.has(id)) { continue }
    awaited = awaited_by(puzzle, steps, id)
    if not awaited.has(id) { continue }
    waiting = waiting_on(puzzle, steps, id)
    found = in_arrow_order(puzzle, stuck.filter(other => awaited.has(other) and waiting.has(other)))
    proof makes_a_circle(puzzle, steps, id, found)
    prove every circle in circles {
      every other in found { not circle.has(other) }
    }

    circles.push(found)
  }

  // A circle that waits on another has more to wait for, outside itself, than that one has.
  circles.sorted_by(circle => awaited_by(puzzle, steps, circle[0]).size - circle.size)
}

// Each member is listed once, with exactly the entries that it waits on and that wait on it.
spec fn is_circle(puzzle: Puzzle, steps: Steps, circle: [Id]) -> Bool {
  circle.size > 0 and circle.all_distinct(id => id) and every id in circle {
    every other: Id {
      circle.has(other)
        == (waits_on(puzzle, steps, id, other) and waits_on(puzzle, steps, other, id))
    }
  }
}

proof fn makes_a_circle(puzzle: Puzzle, steps: Steps, id: Id, circle: [Id]) {
  require circle.has(id) and circle.all_distinct(it => it)
  require every other: Id {
    circle.has(other) == (waits_on(puzzle, steps, id, other) and waits_on(puzzle, steps, other, id))
  }

  claim is_circle(puzzle, steps, circle)

  waiting_is_transitive(puzzle, steps)
}

// Splits entries into circles and single entries, and puts each after those that it waits on.
pub fn groups_among(puzzle: Puzzle, ids: [Id]) -> List<List<Id>> {
  groups = graph.strongly_connected_components(ids, waits_among(puzzle, ids))
  groups.map(group => in_arrow_order(puzzle, group))
}

// Splits the unreachable entries into clusters that have no arrows between them.
pub fn stuck_clusters(puzzle: Puzzle, steps: Steps) -> List<List<Id>> {
  stuck = unreachable(puzzle, steps)
  waits = waits_among(puzzle, stuck)
  graph.strongly_connected_components(stuck, waits + waits.map(((a, b)) => (b, a)))
}

fn unreachable(puzzle: Puzzle, steps: Steps) -> List<Id> {
  claim every id: Id { result.has(id) == is_stuck(puzzle, steps, id) }

  puzzle.in_order().filter(id => not steps.has(id))
}

fn waits_among(puzzle: Puzzle, ids: [Id]) -> List<(Id, Id)> {
  ids.flat_map(id => puzzle.needs(id).filter(needed => ids.has(needed)).map(needed => (id, needed)))
}

fn in_arrow_order(puzzle: Puzzle, group: [Id]) -> List<Id> {
  claim every id: Id { result.has(id) == (group.has(id) and puzzle.entries.has(id)) }
  claim result.all_distinct(id => id)

  var left = puzzle.in_order().filter(id => group.has(id))
  spec members = left
  var ordered: List<Id> = [left.remove(0)]
  while not left.is_empty() {
    invariant is_permutation(ordered + left, members)

    last = ordered[ordered.size - 1]
    ordered.push(left.remove(left.find_where(id => puzzle.needs(id).has(last)) else 0))
  }

  ordered
}
