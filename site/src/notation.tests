import ./sample { sample }
import ./sketches { id_of }

test "a mention can be a number, a number and direction, or an answer" {
  puzzle = sample()
  source = each("[3]", "[3d]", "[ 3 Down ]", "[3-dn]", "[bee]")
  expect read_clue(puzzle, "A {source}!")
    == [:words("A "), :mention(id_of(puzzle, "BEE")), :words("!")]
}

test "brackets that name no entry, or two, are a gap" {
  name = each("5", "3a", "99", "0", "WASP", "", "99999999999999999999")
  expect read_clue(sample(), "[{name}]") == [:gap(name)]
}

test "a gap stays a gap, even if its reminder names an entry" {
  expect read_clue(sample(), "[?BEE][?3d]") == [:gap("BEE"), :gap("3d")]
}

test "a bracket with no partner is only a character" {
  puzzle = sample()
  expect read_clue(puzzle, "a] [b [3] [")
    == [:words("a] [b "), :mention(id_of(puzzle, "BEE")), :words(" [")]
}

const fragments: List<Text> = ["[", "]", "?", "3", "5", "a", " ", "bee", "é", "[3]"]
type Fragment = Int where 0 <= it < 10

test "whatever is typed means the same when it's shown again" (picks: List<Fragment>) {
  puzzle = sample()
  clue = read_clue(puzzle, picks.map(pick => fragments[pick]).join(""))
  expect read_clue(puzzle, write_clue(puzzle, clue)) == clue
}

expect read_answer("  café  [au] lait ") == "CAFÉ AU LAIT"
