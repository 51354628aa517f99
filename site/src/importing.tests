import ./printing { print_list }
import ./sample { sample }
import ./sketches { id_of }

test "a list that was copied with its answers comes back with all its links" {
  var expected = sample()
  expected.set_unaided(id_of(expected, "QUEEN"), false)
  expect import_list(print_list(expected, with_answers: true)) == expected
}

test "a list with no answers keeps its lengths and its gaps" {
  text = "Across\n1 See 2 (3,2-4)\n\nDown\n2 Film (1984)\n3 Lost _____ (4)\n"
  puzzle = import_list(text)
  expect print_list(puzzle) == text
  expect puzzle.needs(1) == [2]
    and puzzle.entry(3).has_gap()
    and puzzle.entry(1).name() == "1 across"
}

test "numbers can carry their own directions, and one that could mean two entries isn't linked" {
  puzzle = import_list("1a.\tFirst (3)\r\n1d Second (3)\r\n2d Not 1 but 1d (3)")
  expect puzzle.needs(3) == [2]
}

expect import_list("Across\n1 One\n\n1 Again") fails BadLine {
  number: 4,
  problem: "repeats 1 across",
}

expect import_list("DOWN:\n1 One\nrun on") fails BadLine { number: 3, .. }
expect import_list("Title\n1 One") fails BadLine { number: 2, .. }

expect import_list("Across\n1 Idle worker (5) DRON") fails BadLine { number: 2, .. }
expect import_list("Across\n1 Idle worker (5).") fails BadLine { number: 2, .. }
expect import_list("Across\n2 Cold treat (8, 2 words)").links().is_empty()
