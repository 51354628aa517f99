import ./reach { solving_steps }
import ./sketches { SmallId, sketch }

fn circles_of(puzzle: Puzzle) -> List<List<Id>> { closed_circles(puzzle, solving_steps(puzzle)) }

test "a circle is listed as its arrows run, without the entries that only wait on it" {
  expect circles_of(sketch(4, [(1, 3), (3, 2), (2, 1), (2, 4)])) == [[1, 3, 2]]
}

test "a clue that mentions itself is a circle, and comes before a circle that waits on it" {
  expect circles_of(sketch(3, [(1, 2), (2, 1), (3, 3), (3, 1)])) == [[3], [1, 2]]
}

test "a circle with a way in isn't reported, but a closed one inside it is" {
  expect circles_of(sketch(2, [(1, 2), (2, 1)], unaided: [1])).is_empty()
  expect circles_of(sketch(3, [(1, 2), (2, 3), (3, 1), (3, 2)], unaided: [1])) == [[2, 3]]
}

test "with no gaps, only a circle can shut a solver out" (
  arrows: List<(SmallId, SmallId)>,
  unaided: List<SmallId>,
) {
  puzzle = sketch(8, arrows, unaided: unaided)
  expect circles_of(puzzle).is_empty() == (solving_steps(puzzle).size == 8)
}

// Has (a, b) if a waits on b through unreachable entries alone, by Warshall's algorithm.
fn plain_waits(puzzle: Puzzle, stuck: [Id]) -> Set<(Id, Id)> {
  var waits = Set<(Id, Id)>()
  pairs = stuck.flat_map(a => stuck.map(b => (a, b)))
  for (a, b) in pairs {
    if puzzle.entry(a).clue.has(:mention(b)) { waits.add((a, b)) }
  }

  for via in stuck {
    for (a, b) in pairs {
      if waits.has((a, via)) and waits.has((via, b)) { waits.add((a, b)) }
    }
  }

  waits
}

fn expect_plain_circles(puzzle: Puzzle) {
  steps = solving_steps(puzzle)
  stuck = puzzle.entries.keys().filter(id => not steps.has(id))
  waits = plain_waits(puzzle, stuck)
  (circles, laid_out) = (circles_of(puzzle), groups_among(puzzle, stuck))
  for id in puzzle.entries.keys() {
    fellows = stuck.filter(other => waits.has((id, other)) and waits.has((other, id)))
    expect circles.filter(circle => circle.has(id)).flat_map(circle => circle.sorted()) == fellows
  }

  for i, circle in circles {
    expect laid_out.has(circle)
    expect not circles[i + 1..].any(later => waits.has((circle[0], later[0])))
  }
}

test "the circles are a plain search's, for every way to draw arrows among three entries" {
  pairs: List<(SmallId, SmallId)> = List.filled_by(9, i => (i / 3 + 1, i % 3 + 1))
  for code in 0..512 {
    arrows = pairs.filter(((from, to)) => (code >> (3 * from + to - 4)) & 1 == 1)
    expect_plain_circles(sketch(3, arrows))
    expect_plain_circles(sketch(3, arrows, unaided: [1]))
    expect_plain_circles(sketch(3, arrows, gaps: [1]))
  }
}

// A trail of arrows often comes back on itself, which scattered ones seldom do.
test "the circles are a plain search's, in larger puzzles" (
  trails: List<List<SmallId>>,
  unaided: SmallId,
  gaps: List<SmallId>,
) {
  var arrows = List<(SmallId, SmallId)>()
  for trail in trails {
    for i in 1..trail.size { arrows.push((trail[i - 1], trail[i])) }
    expect_plain_circles(sketch(8, arrows, unaided: [unaided], gaps: gaps))
  }
}
