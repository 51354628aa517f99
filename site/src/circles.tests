import ./reach { solving_steps }
import ./sketches { SmallId, sketch }

fn circles_of(puzzle: Puzzle) -> List<List<Id>> { closed_circles(puzzle, solving_steps(puzzle)) }

test "a circle is listed as its arrows run, without the entries that only wait on it" {
  expect circles_of(sketch(4, [(1, 3), (3, 2), (2, 1), (2, 4)])) == [[1, 3, 2]]
}

test "a clue that mentions itself is a circle, and comes before a circle that waits on it" {
  expect circles_of(sketch(3, [(1, 2), (2, 1), (3, 3), (3, 1)])) == [[3], [1, 2]]
}

test "a circle with a way in isn't reported, but a closed one inside it is" {
  expect circles_of(sketch(2, [(1, 2), (2, 1)], unaided: [1])).is_empty()
  expect circles_of(sketch(3, [(1, 2), (2, 3), (3, 1), (3, 2)], unaided: [1])) == [[2, 3]]
}

test "with no gaps, only a circle can shut a solver out" (
  arrows: List<(SmallId, SmallId)>,
  unaided: List<SmallId>,
) {
  puzzle = sketch(8, arrows, unaided: unaided)
  expect circles_of(puzzle).is_empty() == (solving_steps(puzzle).size == 8)
}
