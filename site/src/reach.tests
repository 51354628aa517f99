import ./sketches { sketch }

// Each entry's step in order of number, with 0 for one that can't be reached.
fn steps_of(puzzle: Puzzle) -> List<Int> {
  steps = solving_steps(puzzle)
  puzzle.in_order().map(id => steps.get(id) else 0)
}

test "an entry waits for the latest of the answers that it needs" {
  expect steps_of(sketch(4, [(1, 2), (2, 3), (1, 3)])) == [1, 2, 3, 1]
}

test "a circle shuts out its members and what lies beyond, even if an arrow leads into it" {
  expect steps_of(sketch(4, [(1, 2), (2, 3), (3, 2), (3, 4)])) == [1, 0, 0, 0]
  expect steps_of(sketch(1, [(1, 1)])) == [0]
}

test "an unaided entry opens its circle" {
  expect steps_of(sketch(4, [(1, 2), (2, 3), (3, 2), (3, 4)], unaided: [3])) == [1, 2, 1, 2]
}

test "deleting what a clue needs doesn't make that clue solvable" {
  var puzzle = sketch(4, [(1, 2), (2, 3), (1, 4)], unaided: [4])
  puzzle.delete(1)
  expect steps_of(puzzle) == [0, 0, 1]
}

test "what hangs on an entry stops at an unaided one, and leaves out what's lost anyway" {
  puzzle = sketch(6, [(1, 2), (2, 3), (1, 4), (4, 5), (1, 6), (6, 6)], unaided: [4])
  expect hanging_on(puzzle, 1) == [2, 3]
  expect hanging_on(puzzle, 4) == [5]
  expect hanging_on(puzzle, 6).is_empty()
}
