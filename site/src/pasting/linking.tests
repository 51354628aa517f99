import ../loose { clues_with_loose_numbers }
import ../notation { write_clue }
import ../printing { print_clue, print_list }
import ../puzzle { Arrow }
import ../sketches { id_of }
import ./list { read_list }

test "numbers can carry their own directions, and one that could mean two entries isn't linked" {
  puzzle = read_list("1a.\tFirst (3)\r\n1d Second (3)\r\n2d Not 1 but 1d (3)")
  expect puzzle.needs(3) == [2]
}

test "a number is left unlinked if linking it would drop the word across or down" {
  puzzle = read_list("""
    Across
    1 Take 5 across the river (5) FERRY
    5 Animal (4) GOAT
    6 Knock 5 down (4) FELL
    7 Young 5a (3) KID
    """)
  expect print_list(puzzle)
    == "Across\n1 Take 5 across the river (5)\n5 Animal (4)\n6 Knock 5 down (4)\n7 Young 5 (3)\n"
  expect puzzle.arrows() == [Arrow { from: id_of(puzzle, "GOAT"), to: id_of(puzzle, "KID") }]
  expect clues_with_loose_numbers(puzzle) == [id_of(puzzle, "FERRY"), id_of(puzzle, "FELL")]
}

test "a whole word is never lost, and a number is linked wherever none would be" {
  places: List<List<Direction>> = [[], [:across], [:down], [:across, :down]]
  for fives in places {
    others = fives.map(it => "\n5{it.letter} Five (4)").join("")
    for direction in Direction.all {
      short = if direction == :across { "ac" } else { "dn" }
      for word in [direction.name, direction.heading, short] {
        for joint in [" ", "-", ""] {
          puzzle = read_list("1a Take 5{joint}{word} now (4){others}")
          is_kept = print_list(puzzle).lines()[1].lower_ascii().contains("{direction.name} now")
          is_linked = fives.has(direction) and (word == short or fives.size == 2)
          expect is_kept or word == short
          expect (puzzle.arrows().size == 1) == is_linked
          expect clues_with_loose_numbers(puzzle).is_empty() == is_linked
        }
      }
    }
  }
}

expect read_list("1a Where 3s work (4)\n3d Worker (3)").entry(1).clue
  == [:words("Where "), :mention(2), :words("s work")]

test "a pasted plural is linked, or pointed out and offered, just where its singular is" {
  for fives in [
    "",
    "5a Five",
    "5d Five",
    "5a Five\n5d Five",
    "4a,5d Four\n5a Five",
    "4d,5a Four\n5d Five",
  ] {
    for (word, plural) in [("across", "acrosses"), ("down", "downs"), ("Across", "Acrosses")] {
      for start in ["5 ", "5-", "5", "4,5 "] {
        one = read_list("1a Take {start}{word} now\n{fives}")
        many = read_list("1a Take {start}{plural} now\n{fives}")
        expect write_clue(many, many.entry(1).clue)
          == write_clue(one, one.entry(1).clue).replace("] now", "]s now").replace(word, plural)
        expect print_clue(many, 1).lower_ascii()
          == print_clue(one, 1)
            .replace(word, plural)
            .lower_ascii()
            .replace("across now", "acrosses now")
        expect loose_numbers(many, many.entry(1)).map(it => (it.citation, it.fits))
          == loose_numbers(one, one.entry(1)).map(it => (it.citation, it.fits))
      }
    }
  }
}

// How the editor shows a clue that was pasted above these lines.
pub fn pasted_as(wording: Str, others: Str = "1a,5d Play (3,7)\n7a Sea (5)") -> Text {
  puzzle = read_list("9a {wording} (8)\n{others}")
  write_clue(puzzle, puzzle.entry(1).clue)
}

test "all of an entry's places in order link as the whole, and any others one by one" {
  for list in ["1,5", "1, 5", "1/5", "1a,5d", "1 ac, 5 dn"] {
    expect pasted_as("In {list}, é {list}") == "In [1a,5d], é [1a,5d]"
  }

  expect pasted_as("7,1,5,7 or 1,5s") == "[7a],[1a,5d],[7a] or [1a,5d]s"
  expect pasted_as("5,1 or 1 5 or 1s,5 or 1,") == "[5d],[1a] or [1a] [5d] or [1a]s,[5d] or [1a],"
}

expect pasted_as("1,100 or £1,100 or 1,100,000", others: "1a,100 Play")
  == "[1a,100a] or £1,100 or 1,100,000"

expect pasted_as("1,5 or 1d,5", others: "1a,5 Play\n1d,5 Film") == "1,5 or [1d,5d]"
expect pasted_as("1,5 or 1", others: "1a,5 Play\n1d Film") == "[1a,5a] or 1"

test "a list is left unlinked if linking it would drop the word across or down" {
  for wording in ["Take 1,5 down", "Take 1/5 Down", "Take 1,5 across", "Take 1 across, 5"] {
    expect pasted_as(wording) == wording
  }

  expect pasted_as("Take 1,5 down", others: "1a,5d Play\n5a Sea") == "Take [1a,5d]"
}

const fragments: List<Text> = [
  "1", "5", "7", "1,5", ",", "/", " ", " across", " down", "-Down", "a", "s", "es",
]

type Fragment = Int where 0 <= it < fragments.size

test "no pasted wording loses an across or a down" (picks: List<Fragment>, is_shared: Bool) {
  wording = picks.map(pick => fragments[pick]).join("")
  puzzle = read_list("9a Go {wording} (8)\n1d,5 Play\n{if is_shared { 5 } else { 7 }}a Sea")
  (before, after) = (wording.lower_ascii(), print_clue(puzzle, 1).lower_ascii())
  for word in ["across", "down"] {
    expect after.split_text(word).list().size >= before.split_text(word).list().size
  }
}

test "a number that begins with 0 is only words, whether it's pasted or typed" {
  for number in [
    "07", "007", "07a", "07 across", "07s", "(007)", "1,07", "01,7", "[007]", "[07a]", "[1,07]",
  ] {
    var puzzle = read_list("Across\n1,7 Play\n9 Go {number}")
    puzzle.shift(1, 10)
    moved = if number.contains("1,07") {
      number.replace("1,", "11,")
    } else {
      number.replace(",7", ",17")
    }

    expect print_clue(puzzle, 2) == "19 Go {moved}" and clues_with_loose_numbers(puzzle).is_empty()
  }

  puzzle = read_list("1a Bond (3) 007\n7a Seven")
  expect read_clue(puzzle, "[007][07][07a]") == [:mention(1), :gap("07"), :gap("07a")]
}

expect pasted_as("[7] [1a,5d] [=7] [sic] [?] [a _____ 7]")
  == "[7a] [1a,5d] [=7] [[]sic] [[]?] [a [?] [7a]]"
