import ./clue { Part, replace_mentions, without_mentions }
import ./place { Place, max_number }
import ./sample { sample }
import ./sketches { blue_moon, by_character, first_part, id_of, sketch }

test "a mention can be a number, a number and direction, or an answer" {
  puzzle = sample()
  source = each("[3]", "[3d]", "[ 3 Down ]", "[3-dn]", "[bee]")
  expect read_clue(puzzle, "A {source}!")
    == [:words("A "), :mention(id_of(puzzle, "BEE")), :words("!")]
}

test "brackets that name no entry, or two, are a gap" {
  name = each("5", "3a", "99", "0", "WASP", "", "99999999999999999999")
  expect read_clue(sample(), "[{name}]") == [:gap(name)]
}

test "a gap stays a gap, even if its reminder names an entry" {
  expect read_clue(sample(), "[?BEE][?3d]") == [:gap("BEE"), :gap("3d")]
}

test "a bracket with no partner is only a character" {
  puzzle = sample()
  expect read_clue(puzzle, "a] [b [3] [")
    == [:words("a] [b "), :mention(id_of(puzzle, "BEE")), :words(" [")]
}

const fragments: List<Text> = ["[", "]", "?", "3", "5", "a", " ", "bee", "é", "[3]"]
type Fragment = Int where 0 <= it < fragments.size

test "whatever is typed means the same when it's shown again" (picks: List<Fragment>) {
  puzzle = sample()
  clue = read_clue(puzzle, picks.map(pick => fragments[pick]).join(""))
  expect read_clue(puzzle, write_clue(puzzle, clue)) == clue
}

expect read_answer("  café  [au] lait ") == "CAFÉ AU LAIT"

test "a cut doesn't pair up the stray brackets on either side of it" {
  puzzle = sample()
  clue = without_mentions(read_clue(puzzle, "[see [3] or 4]"), id_of(puzzle, "BEE"))
  expect read_clue(puzzle, write_clue(puzzle, clue)) == [:words("[see or 4]")]
}

test "a word that's spelled out between stray brackets doesn't become a mention again" {
  puzzle = sample()
  clue = replace_mentions(read_clue(puzzle, "[[3]]"), id_of(puzzle, "BEE"), :words("bee"))
  expect read_clue(puzzle, write_clue(puzzle, clue)) == [:words("[bee]")]
}

test "a gap stays one gap, even if a file gave its answer brackets" {
  puzzle = sample()
  expect read_clue(puzzle, write_clue(puzzle, [:gap("A [3]")])) == [:gap("A 3")]
}

test "a bracket is escaped only where it would pair up" {
  expect write_clue(sample(), [:words("a] [b [c"), :words("] [")]) == "a] [b [[]c] ["
}

const awkward: List<Piece> = [
  :words("["), :words("]"), :words("?"), :words("1"), :words(""), :mention(1), :gap(""), :gap("1"),
]

test "every short clue of awkward pieces reads back as it was written" {
  puzzle = sketch(1, [])
  for code in 0..awkward.size.pow(5) {
    clue = List.filled_by(5, i => awkward[code / awkward.size.pow(i) % awkward.size])
    expect by_character(read_clue(puzzle, write_clue(puzzle, clue))) == by_character(clue)
  }
}

test "a mention reads back under every place, beside the other entry of that number" {
  var puzzle = sketch(2, [])
  clue: List<Piece> = [:mention(1), :mention(2)]
  for number in 1..=max_number {
    puzzle.renumber(first_part(1), Place { number, direction: :across })
    puzzle.renumber(first_part(2), Place { number, direction: :down })
    expect read_clue(puzzle, write_clue(puzzle, clue)) == clue
  }
}

test "a mark holds only digits, and goes if more are typed against it" {
  expect read_clue(sample(), "[=11]s[=][=x]")
    == [:only_number("11"), :words("s"), :gap("="), :gap("=x")]
  expect read_clue(sample(), each("[=1]2", "1[=2]", "[=1][=2]")) == [:words("12")]
}

test "the answer or all the places mention the whole, one place a part, and any other list is a gap" {
  (puzzle, id) = blue_moon()
  for name in ["blue moon", "4,16", "4a,16d", "4 across, 16", "4/16"] {
    expect read_clue(puzzle, "[{name}]") == [:mention(id)]
  }

  expect read_clue(puzzle, "[4][16]") == [:part(first_part(id)), :part(Part { id, index: 1 })]
  expect write_clue(puzzle, read_clue(puzzle, "[16] of [4,16]")) == "[16d] of [4a,16d]"
  for name in ["16,4", "4,16a", "4,16,3", "4,", "4,4", "3,7", "4 16"] {
    expect read_clue(puzzle, "[{name}]") == [:gap(name)]
  }
}

test "a list that fits two entries is a gap, and an answer that looks like a list is still found" {
  var (puzzle, _) = blue_moon()
  other = puzzle.add(Place { number: 4, direction: :down }, "24/7") else panic("it's free")
  expect puzzle.add_place(other, Place { number: 16, direction: :across })
  expect read_clue(puzzle, "[4,16][4,16a][24/7]")
    == [:gap("4,16"), :mention(other), :mention(other)]
}
