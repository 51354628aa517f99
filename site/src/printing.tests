import ./notation { read_clue }
import ./pasting/list { read_list }
import ./place { Place }
import ./sample { sample }
import ./sketches { blue_moon, by_character, first_part, id_of, sketch }

test "the printed number follows its entry through a move, a swap and a shift" {
  var puzzle = sample()
  (honeycomb, honey, comb) =
    (id_of(puzzle, "HONEYCOMB"), id_of(puzzle, "HONEY"), id_of(puzzle, "COMB"))
  expect print_clue(puzzle, honeycomb) == "5 Waxwork, with 5 across on 11 (9)"
  puzzle.renumber(first_part(honey), Place { number: 20, direction: :down })
  expect print_clue(puzzle, honeycomb) == "5 Waxwork, with 20 on 11 (9)"
  puzzle.renumber(first_part(comb), Place { number: 20, direction: :down })
  expect print_clue(puzzle, honeycomb) == "5 Waxwork, with 11 on 20 (9)"
  puzzle.shift(12, 1)
  expect print_clue(puzzle, honeycomb) == "5 Waxwork, with 11 on 21 (9)"
  puzzle.delete(comb)
  expect print_clue(puzzle, honeycomb) == "5 Waxwork, with 11 on _____ (9)"
}

test "the list gives answers only when asked, and leaves out an empty section" {
  var puzzle = sketch(2, [(1, 2)])
  puzzle.set_answer(2, "HIVE")
  expect print_list(puzzle) == "Across\n1\n2 1 (4)\n"
  expect print_list(puzzle, with_answers: true) == "Across\n1\n2 1 (4) HIVE\n"
}

test "a mention never runs into the digits beside it" {
  var puzzle = sketch(3, [])
  puzzle.set_clue(3, [:words("Top 4"), :mention(1), :mention(2), :words("0s")])
  expect print_clue(puzzle, 3) == "3 Top 4 1 2 0s"
}

test "digits print the same however a clue's words are divided" {
  var puzzle = sketch(3, [])
  puzzle.set_clue(3, [:mention(1), :words(""), :mention(2), :words(" or 4"), :words("0")])
  expect print_clue(puzzle, 3) == "3 1 2 or 40"
}

test "a clue is listed at its first place, and each later place has a See line" {
  var (puzzle, id) = blue_moon()
  expect print_clue(puzzle, id) == "4,16 Low note from satellite (4,4)"
  expect print_list(puzzle, with_answers: each(true, false)).ends_with("\n16 See 4\n")
  expect puzzle.add_place(id, Place { number: 4, direction: :down })
  list = print_list(puzzle)
  expect list.contains("\n4,16,4 down Low note")
    and list.contains("over the 4 across,16,4 down (9)")
  expect list.contains("short (3)\n4 See 4 across\n5 Wax") and list.ends_with("\n16 See 4 across\n")
}

test "mentions follow their parts as places are added, swapped and removed" {
  var (puzzle, id) = blue_moon()
  comb = id_of(puzzle, "COMB")
  expect puzzle.add_place(id, Place { number: 20, direction: :down })
  puzzle.set_clue(comb, read_clue(puzzle, "[4][16][20] of [blue moon]"))
  expect print_clue(puzzle, comb) == "11 4 16 20 of 4,16,20 (4)" and puzzle.needs(comb) == [id]
  puzzle.renumber(first_part(id), Place { number: 20, direction: :down })
  expect print_clue(puzzle, comb) == "11 20 16 4 of 20,16,4 (4)"
  puzzle.remove_place(Part { id, index: 1 })
  expect print_clue(puzzle, comb) == "11 20_____4 of 20,4 (4)"
  puzzle.remove_place(first_part(id))
  expect print_clue(puzzle, comb) == "11 __________4 of 4 (4)"
  expect puzzle.add_place(id, Place { number: 30, direction: :down })
  expect print_clue(puzzle, comb) == "11 __________4,30 of 4,30 (4)"
}

test "a short reference is where the answer starts, and only a mention of the whole is shortened" {
  var (puzzle, id) = blue_moon()
  comb = id_of(puzzle, "COMB")
  puzzle.set_clue(comb, read_clue(puzzle, "[4] and [16] of [blue moon]0 for [bee]"))
  in_full = print_list(puzzle)
  puzzle.set_short_references(true)
  expect print_clue(puzzle, comb) == "11 4 and 16 of 4 0 for 3 (4)"
  expect print_list(puzzle) == in_full.replace("of 4,16", "of 4").replace("the 4,16", "the 4")
  puzzle.renumber(first_part(id), Place { number: 20, direction: :down })
  expect print_clue(puzzle, comb) == "11 20 and 16 of 20 0 for 3 (4)"
}

test "a short reference keeps its direction if its number is used both ways" {
  var (puzzle, id) = blue_moon()
  puzzle.set_short_references(true)
  rival = each(id, id_of(puzzle, "BEE"))
  expect puzzle.add_place(rival, Place { number: 4, direction: :down })
  expect print_clue(puzzle, id_of(puzzle, "HONEYMOON")).ends_with("over the 4 across (9)")
}

// What's typed against a mention, and how that prints after "across".
const suffixes: List<(Text, Text)> = [
  ("s", "es"), ("s, too", "es, too"), ("s too", "es too"), ("s’", "es’"), ("s-up", "es-up"),
  ("S", "ES"), ("s[?]", "es_____"), ("", ""), ("'s", "'s"), (" s", " s"), ("es", "es"),
  ("ss", "ss"), ("sé", "sé"), ("s4", "s4"), ("s[=4]", "s4"),
]

test "only a lone s, after a mention that ends in across, gains an e" {
  var puzzle = read_list("9a Own\n5a,7d,6a Long\n5d,6d Short\n4a,8a Plain")
  for (source, in_full, short) in [
    ("[5a]", "5 across", "5 across"),
    ("[5d]", "5 down", "5 down"),
    ("[4]", "4", "4"),
    ("[5,7,6]", "5 across,7,6 across", "5 across"),
    ("[5,6]", "5 down,6 down", "5 down"),
    ("[4,8]", "4,8", "4"),
    ("[7]", "7", "7"),
    ("across", "across", "across"),
  ] {
    for (typed, after_across) in suffixes {
      for is_short in [false, true] {
        puzzle.set_short_references(is_short)
        puzzle.set_clue(1, read_clue(puzzle, "{source}{typed}"))
        mention = if is_short { short } else { in_full }
        suffix = if mention.ends_with(" across") {
          after_across
        } else {
          typed.replace("[?]", "_____").replace("[=4]", "4")
        }

        expect print_clue(puzzle, 1) == "9 {mention}{suffix}"

        // Edits can leave words in several pieces.
        puzzle.set_clue(1, by_character(puzzle.entry(1).clue))
        expect print_clue(puzzle, 1) == "9 {mention}{suffix}"
      }
    }
  }
}
