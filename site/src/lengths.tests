import ./loose { clues_with_loose_numbers }
import ./notation { read_clue }
import ./printing { print_clue }
import ./sketches { sketch }

expect lengths_of("ICE CREAM") == "(3,5)"
expect lengths_of("WILL-O'-THE-WISP") == "(4-1-3-4)"
expect lengths_of("CAFÉ - ") == "(4)"
expect lengths_of("") == ""

test "an en dash in an answer counts as a hyphen" (joints: List<(Bool, Bool)>) {
  var answer = ""
  for (is_spaced, is_hyphenated) in joints {
    answer.add("A{if is_hyphenated { "-" } else { "" }}{if is_spaced { " " } else { "" }}")
  }

  expect lengths_of(answer.replace("-", "–")) == lengths_of(answer)
}

// How 1 across prints with this answer and clue, and whether a number in it is pointed out.
fn outcome(answer: Str, source: Str) -> (Text, Bool) {
  var puzzle = sketch(4, [])
  puzzle.set_answer(1, answer)
  puzzle.set_clue(1, read_clue(puzzle, source))
  (print_clue(puzzle, 1), clues_with_loose_numbers(puzzle).has(1))
}

const answers: List<(Text, Text)> = [
  ("COMB", "(4)"), ("AT HOME", "(2,4)"), ("CO-STAR", "(2-4)"), ("??????????????", "(14)"),
]

test "only an answer's own lengths, at the very end, take the place of those that are added" {
  for (answer, own) in answers {
    for (_, typed) in answers {
      for start in ["", "See", "See ", "(é) "] {
        for (tail, printed) in [("", ""), (" ", ""), ("\u{a0}\n", ""), (".", "."), (" [4]", " 4")] {
          line = "1 {start}{typed}{printed}"
          is_own = typed == own and printed == ""
          expect outcome(answer, "{start}{typed}{tail}")
            == if is_own { (line, false) } else { ("{line} {own}", true) }
        }
      }
    }
  }
}

expect outcome("COMB", "See 4 (4)") == ("1 See 4 (4)", true)
expect outcome("COMB", "See (4) (4)") == ("1 See (4) (4)", true)
expect outcome("COMB", "See ([4])") == ("1 See (4) (4)", false)
expect outcome("AT HOME", "See ([=2],4)") == ("1 See (2,4)", false)
expect outcome("AT HOME", "See (2, 4)") == ("1 See (2, 4) (2,4)", true)
expect outcome("", "See (4)") == ("1 See (4)", true)
