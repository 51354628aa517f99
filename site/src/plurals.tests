// A mention with an "s" after it, as it's printed and pasted back.
import test_tabs { css }
import ./clue { Piece }
import ./loose { linked, loose_numbers }
import ./notation { read_clue, write_clue }
import ./pages { copied_list, is_listed, open_entry, paste_list, renumber_to, with_comb_clue }
import ./pasting/list { read_list }
import ./printing { print_clue }
import ./sketches { by_character }

test "the plural of across is acrosses, on the slip, in the list, in the copy and when it's pasted"
    with test_tabs {
  set_time_limit(120s)
  tab = with_comb_clue("Home for [5a]s, [5d]s and [4a]s")
  expect is_listed(tab, "11 Home for 5 acrosses, 5 downs and 4s (4)")
  open_entry(tab, "BEE")
  renumber_to(tab, "4")
  wording = "Home for 5 acrosses, 5 downs and 4 acrosses (4)"
  expect is_listed(tab, "11 {wording}") and tab.texts(css(".slip .clue")).has(wording)
  open_entry(tab, "COMB")
  expect tab.value("Clue") == "Home for [5a]s, [5d]s and [4a]s"
  tab.click("With answers")
  list = copied_list(tab)
  expect list.lines().has("11 {wording} COMB")
  paste_list(tab, list)
  tab.click("Replace")
  expect is_listed(tab, "11 {wording} COMB") and tab.count(css(".fault.mild")) == 0
  for answer in ["HONEY", "HONEYCOMB", "MOON"] {
    expect tab.count(css(".arrow[data-arrow='{answer} to COMB']")) == 1
  }

  open_entry(tab, "COMB")
  expect tab.value("Clue") == "Home for [5a]s, [5d]s and [4a]s"
}

// What's typed against a mention, and how that prints after "across".
const suffixes: List<(Text, Text)> = [
  ("s", "es"), ("s, too", "es, too"), ("s too", "es too"), ("s’", "es’"), ("s-up", "es-up"),
  ("S", "ES"), ("s[?]", "es_____"), ("", ""), ("'s", "'s"), (" s", " s"), ("es", "es"),
  ("ss", "ss"), ("sé", "sé"), ("s4", "s4"), ("s[=4]", "s4"),
]

test "only a lone s, after a mention that ends in across, gains an e" {
  var puzzle = read_list("9a Own\n5a,7d,6a Long\n5d,6d Short\n4a,8a Plain")
  for (source, in_full, short) in [
    ("[5a]", "5 across", "5 across"),
    ("[5d]", "5 down", "5 down"),
    ("[4]", "4", "4"),
    ("[5,7,6]", "5 across,7,6 across", "5 across"),
    ("[5,6]", "5 down,6 down", "5 down"),
    ("[4,8]", "4,8", "4"),
    ("[7]", "7", "7"),
    ("across", "across", "across"),
  ] {
    for (typed, after_across) in suffixes {
      for is_short in [false, true] {
        puzzle.set_short_references(is_short)
        puzzle.set_clue(1, read_clue(puzzle, "{source}{typed}"))
        mention = if is_short { short } else { in_full }
        suffix = if mention.ends_with(" across") {
          after_across
        } else {
          typed.replace("[?]", "_____").replace("[=4]", "4")
        }

        expect print_clue(puzzle, 1) == "9 {mention}{suffix}"

        // Edits can leave words in several pieces.
        puzzle.set_clue(1, by_character(puzzle.entry(1).clue))
        expect print_clue(puzzle, 1) == "9 {mention}{suffix}"
      }
    }
  }
}

test "a pasted plural is linked, or pointed out and offered, just where its singular is" {
  for fives in [
    "",
    "5a Five",
    "5d Five",
    "5a Five\n5d Five",
    "4a,5d Four\n5a Five",
    "4d,5a Four\n5d Five",
  ] {
    for (word, plural) in [("across", "acrosses"), ("down", "downs"), ("Across", "Acrosses")] {
      for start in ["5 ", "5-", "5", "4,5 "] {
        one = read_list("1a Take {start}{word} now\n{fives}")
        many = read_list("1a Take {start}{plural} now\n{fives}")
        expect write_clue(many, many.entry(1).clue)
          == write_clue(one, one.entry(1).clue).replace("] now", "]s now").replace(word, plural)
        expect print_clue(many, 1).lower_ascii()
          == print_clue(one, 1)
            .replace(word, plural)
            .lower_ascii()
            .replace("across now", "acrosses now")
        expect loose_numbers(many, many.entry(1)).map(it => (it.citation, it.fits))
          == loose_numbers(one, one.entry(1)).map(it => (it.citation, it.fits))
      }
    }
  }
}

test "linking a plural in the editor takes in its word, and leaves its s" {
  puzzle = read_list("1a Take {each("5 acrosses", "5 downs", "5s")} now")
  clue = puzzle.entry(1).clue
  expect linked(clue, loose_numbers(puzzle, puzzle.entry(1))[0].span, :mention(1))
    == [Piece.words("Take "), Piece.mention(1), Piece.words("s now")]
}
