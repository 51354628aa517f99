import ../loose { clues_with_loose_numbers }
import ../notation { read_answer, read_clue, write_clue }
import ../printing { print_clue, print_list }
import ../puzzle { Arrow }
import ../sample { sample }
import ../sketches { by_character, id_of, sketch }

test "a list that was copied with its answers comes back with all its arrows" {
  var expected = sample()
  expected.set_unaided(id_of(expected, "QUEEN"), false)
  expect read_list(print_list(expected, with_answers: true)) == expected
}

test "a list with no answers keeps its lengths and its gaps" {
  text = "Across\n1 See 2 (3,2-4)\n\nDown\n2 Film (1984)\n3 Lost _____ (4)\n"
  puzzle = read_list(text)
  expect print_list(puzzle) == text
  expect puzzle.needs(1) == [2]
    and puzzle.entry(3).has_gap()
    and puzzle.entry(1).name() == "1 across"
}

test "numbers can carry their own directions, and one that could mean two entries isn't linked" {
  puzzle = read_list("1a.\tFirst (3)\r\n1d Second (3)\r\n2d Not 1 but 1d (3)")
  expect puzzle.needs(3) == [2]
}

expect read_list("Across\n1 One\n\n1 Again") fails BadLine {
  number: 4,
  problem: "repeats 1 across",
}

expect read_list("DOWN:\n1 One\nrun on") fails BadLine { number: 3, .. }
expect read_list("Title\n1 One") fails BadLine { number: 2, .. }

expect read_list("Across\n1 Idle worker (5) DRON") fails BadLine { number: 2, .. }
expect read_list("Across\n1 Idle worker (5).") fails BadLine { number: 2, .. }
expect read_list("Across\n2 Cold treat (8, 2 words)").arrows().is_empty()

const plain_lengths: List<(Text, Text)> = [
  ("(4)", "HIVE"), ("(2,4)", "AT HOME"), ("(2-4)", "CO-STAR"),
]

const other_lengths: List<Text> = ["(2—4)", "(2 4)", "(2;4)", "(4, 2 words)", "(2’4)"]
const tails: List<Text> = ["", " HIVE", " AT HOME", " CO-STAR", ".", " *", " HIVE (anag)"]

// The line as it prints after a renumbering, with its answer. It's none if the line is refused.
fn reprinted(line: Str) -> Text? {
  var puzzle = read_list("Across\n{line}\n2 Two\n4 Four") catch _ { return none }
  puzzle.shift(2, 10)
  print_list(puzzle, with_answers: not puzzle.entry(1).answer.has('?')).lines()[1]
}

test "lengths print as they were pasted, and only an answer that fits may follow them" {
  for tail in tails {
    for (lengths, answer) in plain_lengths {
      fits = tail == "" or tail == " {answer}"
      expect reprinted("1 See 4 {lengths}{tail}")
        == if fits { some("1 See 14 {lengths}{tail}") } else { none }
    }

    for lengths in other_lengths {
      expect reprinted("1 See 4 {lengths}{tail}")
        == if tail == "" { some("1 See 14 {lengths}") } else { none }
    }
  }
}

table Item      | text: Str  | printed: Str | fits: Str {
  word          | "word"     | "word"       | ""
  year          | "(1984)"   | "(1984)"     | ""
  other_style   | "(2 defs)" | "(2 defs)"   | ""
  one_word      | "(3)"      | "(3)"        | "BEE"
  hyphen        | "(2-4)"    | "(2-4)"      | "CO-STAR"
  dash          | "(2–4)"    | "(2-4)"      | "CO-STAR"
  short_answer  | "BEE"      | "BEE"        | ""
  hyphen_answer | "CO-STAR"  | "CO-STAR"    | ""
  dash_answer   | "CO–STAR"  | "CO-STAR"    | ""
}

fn Item.is_ordinary(self) -> Bool { not @fits.is_empty() }

// The copy, without answers, of a line of these items. It's none if the line has to be refused.
fn copy_wanted(items: [Item]) -> Text? {
  whole = items.map(item => item.text).join(" ")
  at = items.find_last_where(item => item.is_ordinary() or item == :other_style) else return whole
  (before, lengths, after) = (items[..at], items[at], items[at + 1..])
  if not lengths.is_ordinary() {
    return if after.is_empty() and not before.any(item => item.is_ordinary()) {
      whole
    } else {
      none
    }
  }

  if not after.is_empty() and after.map(item => item.printed).join(" ") != lengths.fits {
    return none
  }

  (before.map(item => item.text) + [lengths.printed]).join(" ")
}

test "however a line's parentheses come, what follows its lengths never stays in its clue" {
  count = Item.all.size
  for size in 1..=3 {
    for code in 0..count.pow(size) {
      items = List.filled_by(size, i => Item.all[code / count.pow(i) % count])
      line = "9 Go {items.map(item => item.text).join(" ")}"
      copied = print_list(read_list("Across\n{line}")) catch bad { "line {bad.number}" }
      expect copied == (copy_wanted(items).map(it => "Across\n9 Go {it}\n") else "line 2")
    }
  }
}

expect read_list("3D Chess\n\nAcross\n1 Idle (5)").entries.size == 1

const title_words: List<Text> = ["3D", "1a.", "50", "Down", "Across:", "Chess", "(1984)"]
type TitleWord = Int where 0 <= it < 7

test "a copied list comes back with its title, even one that looks like a place or a heading" (
  picks: List<TitleWord>,
) {
  var puzzle = sketch(2, [(1, 2)])
  puzzle.title = picks.map(pick => title_words[pick]).join(" ")
  expect read_list(print_list(puzzle)) == puzzle
}

expect read_list("1a Idle (5)\n\nDown\n2 Busy (3)").entries.size == 2

test "a number is left unlinked if linking it would drop the word across or down" {
  puzzle = read_list("""
    Across
    1 Take 5 across the river (5) FERRY
    5 Animal (4) GOAT
    6 Knock 5 down (4) FELL
    7 Young 5a (3) KID
    """)
  expect print_list(puzzle)
    == "Across\n1 Take 5 across the river (5)\n5 Animal (4)\n6 Knock 5 down (4)\n7 Young 5 (3)\n"
  expect puzzle.arrows() == [Arrow { from: id_of(puzzle, "GOAT"), to: id_of(puzzle, "KID") }]
  expect clues_with_loose_numbers(puzzle) == [id_of(puzzle, "FERRY"), id_of(puzzle, "FELL")]
}

test "a whole word is never lost, and a number is linked wherever none would be" {
  places: List<List<Direction>> = [[], [:across], [:down], [:across, :down]]
  for fives in places {
    others = fives.map(it => "\n5{it.letter} Five (4)").join("")
    for direction in Direction.all {
      short = if direction == :across { "ac" } else { "dn" }
      for word in [direction.name, direction.heading, short] {
        for joint in [" ", "-", ""] {
          puzzle = read_list("1a Take 5{joint}{word} now (4){others}")
          is_kept = print_list(puzzle).lines()[1].lower_ascii().contains("{direction.name} now")
          is_linked = fives.has(direction) and (word == short or fives.size == 2)
          expect is_kept or word == short
          expect (puzzle.arrows().size == 1) == is_linked
          expect clues_with_loose_numbers(puzzle).is_empty() == is_linked
        }
      }
    }
  }
}

expect read_list("1a Where 3s work (4)\n3d Worker (3)").entry(1).clue
  == [:words("Where "), :mention(2), :words("s work")]

// Each entry's places, in the order that they were pasted.
fn places_in(list: Str) -> Text {
  read_list(list).entries.map((_, entry) => entry.short_places()).join(" ")
}

test "a later number takes its written direction, or else its See line's, or else the heading's" {
  for joint in [",", ", ", "/"] {
    expect places_in("Across\n1{joint}5 Play (3,7)") == "1a,5a"
    expect places_in("Down\n1a{joint}5. Play (3,7)") == "1a,5d"
    expect places_in("1d{joint}5 Play (3,7)") == "1d,5d"
    for see in ["See 1", "see 1 across", "See 1a."] {
      expect places_in("Across\n1{joint}5 Play (3,7)\nDown\n5 {see}") == "1a,5d"
    }

    for written in ["d", "D", "dn", "-down", " dn", " down"] {
      expect places_in("Across\n1{joint}5{written} Play (3,7)") == "1a,5d"
      expect places_in("Across\n1{joint}5{written}{joint}9 Play\n5 See 1") == "1a,5d,9a 5a"
    }
  }
}

test "a clue with several places keeps its first word, unless that's a direction in lower case" {
  for wording in [
    "Down there", "ACROSS it", "a play", "d’Arc", "down-and-out", "down, out", "7 up",
  ] {
    list = "Across\n1,5 {wording} (3,7)\n5 See 1\n"
    expect print_list(read_list(list)) == list
  }
}

test "a See line that matches no clue's later place is an ordinary clue" {
  expect places_in("Across\n1 Play (3)\n5 See 1") == "1a 5a"
  for line in ["5 See 2", "5 See 1 down", "5 See 1 (7)", "5 See 1 now"] {
    expect places_in("Across\n1,5 Play (3,7)\nDown\n{line}") == "1a,5a 5d"
  }
}

expect print_list(read_list("Across\n1,5 down the hatch (3,7)"))
  == "Across\n1,5 the hatch (3,7)\n\nDown\n5 See 1\n"

expect places_in("Across\n5 See 3\nDown\n3,5 Play") == "3d,5a"
expect places_in("Across\n4,4 Play\nDown\n4 See 4") == "4a,4d"
expect places_in("Across\n1,5,5a Play\n5 See 1\nDown\n5 See 1") == "1a,5d,5a"
expect places_in("Across\n1,5 Play\nDown\n1,5 Film\n5 See 1") == "1a,5a 1d,5d"

test "a list that gives a place twice is refused at the second line that does" {
  for (lines, number) in [
    ("1,5 Play\n5 Animal", 3), ("5 Animal\n9,5 Play", 3), ("1,5,5 Play", 2), ("5,5 Play", 2),
    ("1,5 Play\n2,5 Film\n5 See 1", 3), ("1,5 Play\n5 See 1\n5 See 1", 4), ("1,5 Play\n5 See 2", 3),
  ] {
    refusal = places_in("Across\n{lines}") catch bad { "{bad.number} {bad.problem}" }
    expect refusal == "{number} repeats 5 across"
  }
}

expect read_list("Down\n1,2,3,4,5,6,7,8,9,10,11,12 Long").entry(1).places.size == 12

expect read_list("Down\n1,2,3,4,5,6,7,8,9,10,11,12,13 Long") fails BadLine {
  number: 2,
  problem: "has more than 12 places",
}

test "a line whose numbers break off is refused" {
  head = each("1,", "1,5,", "1,0", "1,1000", "1,5th", "1,,5", "1.5")
  expect read_list("Across\n{head} Play (3,7)") fails BadLine { number: 2, .. }
}

// How the editor shows a clue that was pasted above these lines.
fn pasted_as(wording: Str, others: Str = "1a,5d Play (3,7)\n7a Sea (5)") -> Text {
  puzzle = read_list("9a {wording} (8)\n{others}")
  write_clue(puzzle, puzzle.entry(1).clue)
}

test "all of an entry's places in order link as the whole, and any others one by one" {
  for list in ["1,5", "1, 5", "1/5", "1a,5d", "1 ac, 5 dn"] {
    expect pasted_as("In {list}, é {list}") == "In [1a,5d], é [1a,5d]"
  }

  expect pasted_as("7,1,5,7 or 1,5s") == "[7a],[1a,5d],[7a] or [1a,5d]s"
  expect pasted_as("5,1 or 1 5 or 1s,5 or 1,") == "[5d],[1a] or [1a] [5d] or [1a]s,[5d] or [1a],"
}

expect pasted_as("1,100 or £1,100 or 1,100,000", others: "1a,100 Play")
  == "[1a,100a] or £1,100 or 1,100,000"

expect pasted_as("1,5 or 1d,5", others: "1a,5 Play\n1d,5 Film") == "1,5 or [1d,5d]"
expect pasted_as("1,5 or 1", others: "1a,5 Play\n1d Film") == "[1a,5a] or 1"

test "a list is left unlinked if linking it would drop the word across or down" {
  for wording in ["Take 1,5 down", "Take 1/5 Down", "Take 1,5 across", "Take 1 across, 5"] {
    expect pasted_as(wording) == wording
  }

  expect pasted_as("Take 1,5 down", others: "1a,5d Play\n5a Sea") == "Take [1a,5d]"
}

const fragments: List<Text> = [
  "1", "5", "7", "1,5", ",", "/", " ", " across", " down", "-Down", "a", "s", "es",
]

type Fragment = Int where 0 <= it < 13

test "no pasted wording loses an across or a down" (picks: List<Fragment>, is_shared: Bool) {
  wording = picks.map(pick => fragments[pick]).join("")
  puzzle = read_list("9a Go {wording} (8)\n1d,5 Play\n{if is_shared { 5 } else { 7 }}a Sea")
  (before, after) = (wording.lower_ascii(), print_clue(puzzle, 1).lower_ascii())
  for word in ["across", "down"] {
    expect after.split_text(word).list().size >= before.split_text(word).list().size
  }
}

const scraps: List<Text> = [
  "0", "00", "4", "7", "8", " ", " ", "[", "]", "[sic]", "?", "(", ")", "(4)", ",", "s", "_____",
  "é",
]

type Scrap = Int where 0 <= it < 18

// Leaves out what pasting may change here: the spaces, and the brackets round a mention.
fn bare(line: Str) -> Text {
  var text = line.replace(" ", "")
  for _ in 0..line.size {
    for places in ["4", "4,7", "7"] { text = text.replace("[{places}]", places) }
  }

  text
}

test "a pasted line is refused, or else prints as it was pasted" (picks: List<Scrap>) {
  wording = picks.map(pick => scraps[pick]).join("")
  ending = each("", " (4)", " (4) COMB")
  others = each("", "4 Four\n7 Seven", "4,7 Both")
  puzzle = read_list("Across\n999 Go {wording}{ending}\n{others}") catch bad {
    expect bad.number == 2 and ending == ""
    return
  }

  entry = puzzle.entry(1)
  (pasted, printed) = (bare("999 Go {wording}{ending}"), bare(print_clue(puzzle, 1)))
  expect pasted.starts_with(printed)
  rest = pasted[printed.size..]
  expect rest.is_empty() or read_answer(rest) == bare(entry.answer)
  expect entry.has_gap() == printed.contains("_____")

  // The next keystroke in the editor reads all of it again.
  expect by_character(read_clue(puzzle, write_clue(puzzle, entry.clue))) == by_character(entry.clue)
}

test "a number that begins with 0 is only words, whether it's pasted or typed" {
  for number in [
    "07", "007", "07a", "07 across", "07s", "(007)", "1,07", "01,7", "[007]", "[07a]", "[1,07]",
  ] {
    var puzzle = read_list("Across\n1,7 Play\n9 Go {number}")
    puzzle.shift(1, 10)
    moved = if number.contains("1,07") {
      number.replace("1,", "11,")
    } else {
      number.replace(",7", ",17")
    }

    expect print_clue(puzzle, 2) == "19 Go {moved}" and clues_with_loose_numbers(puzzle).is_empty()
  }

  puzzle = read_list("1a Bond (3) 007\n7a Seven")
  expect read_clue(puzzle, "[007][07][07a]") == [:mention(1), :gap("07"), :gap("07a")]
}

expect places_in("Across\n01,05 Play\nDown\n05 See 01") == "1a,5d"

test "only a line's last lengths are its lengths, and an earlier number is linked or pointed out" {
  for (lengths, moved) in [("(4)", "(14)"), ("(4,4)", "(14,14)"), ("(4-4)", "(14-14)")] {
    for others in ["", "4a Four", "4a Four\n4d Four"] {
      var puzzle = read_list("1a Like {lengths} {lengths}\n{others}")
      is_linked = others == "4a Four"
      expect clues_with_loose_numbers(puzzle).is_empty() == is_linked
      puzzle.shift(2, 10)
      expect print_clue(puzzle, 1) == "1 Like {if is_linked { moved } else { lengths }} {lengths}"
    }
  }
}

expect pasted_as("Like (7) (8) (8)", others: "7a Sea\n8a Sun") == "Like ([7a]) ([8a]) ([8a])"

expect pasted_as("[7] [1a,5d] [=7] [sic] [?] [a _____ 7]")
  == "[7a] [1a,5d] [=7] [[]sic] [[]?] [a [?] [7a]]"
