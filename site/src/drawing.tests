import ./clue { without_mentions }
import ./loose { loose_numbers }
import ./notation { read_clue }
import ./place { Place }
import ./printing { print_clue }
import ./sample { sample }
import ./sketches { id_of }

// The clue once an arrow is drawn to it from entry 7, which has this name.
fn drawn_to(clue: [Piece], name: Str) -> List<Piece> {
  with_arrow(Entry { places: [Place { number: 1, direction: :across }], clue }, 7, name)
}

test "a new mention fills its own gap before any other" {
  clue: List<Piece> = [:gap("BEE"), :words(" and "), :gap("HIVE")]
  expect drawn_to(clue, "HIVE") == [:gap("BEE"), :words(" and "), :mention(7)]
  expect drawn_to(clue, "WASP") == [:mention(7), :words(" and "), :gap("HIVE")]
}

expect drawn_to([:gap("BEE"), lost_part("HIVE")], "HIVE") == [:gap("BEE"), :mention(7)]

test "cutting a new mention leaves the clue as it was" {
  clue: List<Piece> = [:words("Idle "), :mention(3)]
  expect without_mentions(drawn_to(clue, "HIVE"), 7) == clue
}

const fragments: List<Text> = [
  "See",
  "é",
  " ",
  "\u{a0}",
  "(",
  ")",
  "(4)",
  "(5)",
  "7",
  "[=4]",
  "[7]",
  "[?]",
]

type Fragment = Int where 0 <= it < fragments.size

test "an arrow adds one number to a line, before its lengths, and no more is pointed out" (
  picks: List<Fragment>,
) {
  var puzzle = sample()
  (comb, bee) = (id_of(puzzle, "COMB"), id_of(puzzle, "BEE"))
  source = picks.map(pick => fragments[pick]).join("") + each("", "(4)", " (4) ", " ([=4])")
  puzzle.set_clue(comb, read_clue(puzzle, source))
  (entry, line) = (copy puzzle.entry(comb), print_clue(puzzle, comb))
  wording = line.trim_suffix("(4)").trim_end()

  puzzle.set_clue(comb, with_arrow(entry, bee, "BEE"))
  if line.cut_text("_____") is (before, some(after)) {
    expect print_clue(puzzle, comb).replace(" ", "") == "{before}3{after}".replace(" ", "")
  } else {
    expect print_clue(puzzle, comb) == "{wording} 3 (4)"
    expect loose_numbers(puzzle, puzzle.entry(comb)).map(it => it.text)
      == loose_numbers(puzzle, entry).map(it => it.text)
    puzzle.set_clue(comb, without_mentions(puzzle.entry(comb).clue, bee))
    expect print_clue(puzzle, comb) == "{wording} (4)"
  }
}
