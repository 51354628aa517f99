// A pasted list as a whole: its title, its headings, its See lines and repeated places.
import ../printing { print_list }
import ../sample { sample }
import ../sketches { id_of, sketch }

test "a list that was copied with its answers comes back with all its arrows" {
  var expected = sample()
  expected.set_unaided(id_of(expected, "QUEEN"), false)
  expect read_list(print_list(expected, with_answers: true)) == expected
}

test "a list with no answers keeps its lengths and its gaps" {
  text = "Across\n1 See 2 (3,2-4)\n\nDown\n2 Film (1984)\n3 Lost _____ (4)\n"
  puzzle = read_list(text)
  expect print_list(puzzle) == text
  expect puzzle.needs(1) == [2]
    and puzzle.entry(3).has_gap()
    and puzzle.entry(1).name() == "1 across"
}

expect read_list("DOWN:\n1 One\nrun on") fails BadLine { number: 3, .. }
expect read_list("Title\n1 One") fails BadLine { number: 2, .. }

expect read_list("3D Chess\n\nAcross\n1 Idle (5)").entries.size == 1

const title_words: List<Text> = ["3D", "1a.", "50", "Down", "Across:", "Chess", "(1984)"]
type TitleWord = Int where 0 <= it < title_words.size

test "a copied list comes back with its title, even one that looks like a place or a heading" (
  picks: List<TitleWord>,
) {
  var puzzle = sketch(2, [(1, 2)])
  puzzle.title = picks.map(pick => title_words[pick]).join(" ")
  expect read_list(print_list(puzzle)) == puzzle
}

expect read_list("1a Idle (5)\n\nDown\n2 Busy (3)").entries.size == 2

// Each entry's places, in the order that they were pasted.
pub fn places_in(list: Str) -> Text {
  read_list(list).entries.map((_, entry) => entry.short_places()).join(" ")
}

test "a See line that matches no clue's later place is an ordinary clue" {
  expect places_in("Across\n1 Play (3)\n5 See 1") == "1a 5a"
  for line in ["5 See 2", "5 See 1 down", "5 See 1 (7)", "5 See 1 now"] {
    expect places_in("Across\n1,5 Play (3,7)\nDown\n{line}") == "1a,5a 5d"
  }
}

expect places_in("Across\n5 See 3\nDown\n3,5 Play") == "3d,5a"
expect places_in("Across\n4,4 Play\nDown\n4 See 4") == "4a,4d"
expect places_in("Across\n1,5,5a Play\n5 See 1\nDown\n5 See 1") == "1a,5d,5a"
expect places_in("Across\n1,5 Play\nDown\n1,5 Film\n5 See 1") == "1a,5a 1d,5d"

expect read_list("Across\n1 One\n\n1 Again") fails BadLine {
  number: 4,
  problem: "repeats 1 across",
}

test "a list that gives a place twice is refused at the second line that does" {
  for (lines, number) in [
    ("1,5 Play\n5 Animal", 3), ("5 Animal\n9,5 Play", 3), ("1,5,5 Play", 2), ("5,5 Play", 2),
    ("1,5 Play\n2,5 Film\n5 See 1", 3), ("1,5 Play\n5 See 1\n5 See 1", 4), ("1,5 Play\n5 See 2", 3),
  ] {
    refusal = places_in("Across\n{lines}") catch bad { "{bad.number} {bad.problem}" }
    expect refusal == "{number} repeats 5 across"
  }
}
