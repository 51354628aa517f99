import ../loose { clues_with_loose_numbers }
import ../notation { read_clue, write_clue }
import ../printing { print_clue, print_list }
import ../sketches { by_character }
import ./linking { pasted_as }
import ./list { BadLine, read_list }

expect read_list("Across\n1 Idle worker (5) DRON") fails BadLine { number: 2, .. }
expect read_list("Across\n1 Idle worker (5).") fails BadLine { number: 2, .. }
expect read_list("Across\n2 Cold treat (8, 2 words)").arrows().is_empty()

const plain_lengths: List<(Text, Text)> = [
  ("(4)", "HIVE"), ("(2,4)", "AT HOME"), ("(2-4)", "CO-STAR"),
]

const other_lengths: List<Text> = ["(2—4)", "(2 4)", "(2;4)", "(4, 2 words)", "(2’4)"]
const tails: List<Text> = ["", " HIVE", " AT HOME", " CO-STAR", ".", " *", " HIVE (anag)"]

// The line as it prints after a renumbering, with its answer. It's none if the line is refused.
fn reprinted(line: Str) -> Text? {
  var puzzle = read_list("Across\n{line}\n2 Two\n4 Four") catch _ { return none }
  puzzle.shift(2, 10)
  print_list(puzzle, with_answers: not puzzle.entry(1).answer.has('?')).lines()[1]
}

test "lengths print as they were pasted, and only an answer that fits may follow them" {
  for tail in tails {
    for (lengths, answer) in plain_lengths {
      fits = tail == "" or tail == " {answer}"
      expect reprinted("1 See 4 {lengths}{tail}")
        == if fits { some("1 See 14 {lengths}{tail}") } else { none }
    }

    for lengths in other_lengths {
      expect reprinted("1 See 4 {lengths}{tail}")
        == if tail == "" { some("1 See 14 {lengths}") } else { none }
    }
  }
}

table Item      | text: Str  | printed: Str | fits: Str {
  word          | "word"     | "word"       | ""
  year          | "(1984)"   | "(1984)"     | ""
  other_style   | "(2 defs)" | "(2 defs)"   | ""
  one_word      | "(3)"      | "(3)"        | "BEE"
  hyphen        | "(2-4)"    | "(2-4)"      | "CO-STAR"
  dash          | "(2–4)"    | "(2-4)"      | "CO-STAR"
  short_answer  | "BEE"      | "BEE"        | ""
  hyphen_answer | "CO-STAR"  | "CO-STAR"    | ""
  dash_answer   | "CO–STAR"  | "CO-STAR"    | ""
}

fn Item.is_ordinary(self) -> Bool { not @fits.is_empty() }

// The copy, without answers, of a line of these items. It's none if the line has to be refused.
fn copy_wanted(items: [Item]) -> Text? {
  whole = items.map(item => item.text).join(" ")
  at = items.find_last_where(item => item.is_ordinary() or item == :other_style) else return whole
  (before, lengths, after) = (items[..at], items[at], items[at + 1..])
  if not lengths.is_ordinary() {
    return if after.is_empty() and not before.any(item => item.is_ordinary()) {
      whole
    } else {
      none
    }
  }

  if not after.is_empty() and after.map(item => item.printed).join(" ") != lengths.fits {
    return none
  }

  (before.map(item => item.text) + [lengths.printed]).join(" ")
}

test "however a line's parentheses come, what follows its lengths never stays in its clue" {
  count = Item.all.size
  for size in 1..=3 {
    for code in 0..count.pow(size) {
      items = List.filled_by(size, i => Item.all[code / count.pow(i) % count])
      line = "9 Go {items.map(item => item.text).join(" ")}"
      copied = print_list(read_list("Across\n{line}")) catch bad { "line {bad.number}" }
      expect copied == (copy_wanted(items).map(it => "Across\n9 Go {it}\n") else "line 2")
    }
  }
}

test "only a line's last lengths are its lengths, and an earlier number is linked or pointed out" {
  for (lengths, moved) in [("(4)", "(14)"), ("(4,4)", "(14,14)"), ("(4-4)", "(14-14)")] {
    for others in ["", "4a Four", "4a Four\n4d Four"] {
      var puzzle = read_list("1a Like {lengths} {lengths}\n{others}")
      is_linked = others == "4a Four"
      expect clues_with_loose_numbers(puzzle).is_empty() == is_linked
      puzzle.shift(2, 10)
      expect print_clue(puzzle, 1) == "1 Like {if is_linked { moved } else { lengths }} {lengths}"
    }
  }
}

expect pasted_as("Like (7) (8) (8)", others: "7a Sea\n8a Sun") == "Like ([7a]) ([8a]) ([8a])"

const scraps: List<Text> = [
  "0", "00", "4", "7", "8", " ", " ", "[", "]", "[sic]", "?", "(", ")", "(4)", ",", "s", "_____",
  "é",
]

type Scrap = Int where 0 <= it < scraps.size

// Leaves out what pasting may change here: the spaces, and the brackets round a mention.
fn bare(line: Str) -> Text {
  var text = line.replace(" ", "")
  for _ in 0..line.size {
    for places in ["4", "4,7", "7"] { text = text.replace("[{places}]", places) }
  }

  text
}

test "a pasted line is refused, or else prints as it was pasted" (picks: List<Scrap>) {
  wording = picks.map(pick => scraps[pick]).join("")
  ending = each("", " (4)", " (4) COMB")
  others = each("", "4 Four\n7 Seven", "4,7 Both")
  puzzle = read_list("Across\n999 Go {wording}{ending}\n{others}") catch bad {
    expect bad.number == 2 and ending == ""
    return
  }

  entry = puzzle.entry(1)
  (pasted, printed) = (bare("999 Go {wording}{ending}"), bare(print_clue(puzzle, 1)))
  expect pasted.starts_with(printed)
  rest = pasted[printed.size..]
  expect rest.is_empty() or read_answer(rest) == bare(entry.answer)
  expect entry.has_gap() == printed.contains("_____")

  // The next keystroke in the editor reads all of it again.
  expect by_character(read_clue(puzzle, write_clue(puzzle, entry.clue))) == by_character(entry.clue)
}
