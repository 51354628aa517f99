import ./clue { unmarked }
import ./notation { read_clue, write_clue }
import ./pasting/list { read_list }
import ./printing { print_list }
import ./reach { solving_steps }
import ./sample { sample }
import ./sketches { id_of }

fn loose_in(clue: [Piece]) -> List<LooseNumber> {
  loose_numbers(sample(), Entry { places: [Place { number: 20, direction: :down }], clue })
}

fn found_in(words: Str) -> List<Text> { loose_in([Piece.words(words)]).map(it => it.text) }

expect found_in("3’s “5 Across”, 11a or 2 downs") == ["3", "5 Across", "11a", "2 downs"]
expect found_in("M4 at 3.15 on the 3rd, for £5 or 1,000").is_empty()
expect found_in("Catch 22 or 3 across") == ["22", "3 across"]

test "every plain number from 1 to 999 is found, and none that's part of something longer" {
  for number in 0..=1001 {
    plain: List<Text> = ["{number}", "{number}s", "{number}S", "{number}a", "{number} down"]
    longer = "M{number} {number}rd {number}st {number}.15 £{number} £{number}s {number},100"
    expect found_in("{plain.join(" or ")} {longer}") == if 1 <= number <= 999 { plain } else { [] }
  }
}

test "linking a number leaves the words round it as they were" {
  clue: List<Piece> = [:mention(1), :words(" é 3 and 4")]
  loose = loose_in(clue)[0]
  expect linked(clue, loose.span, :mention(9))
    == [:mention(1), :words(" é "), :mention(9), :words(" and 4")]
}

test "linking a plural in the editor takes in its word, and leaves its s" {
  puzzle = read_list("1a Take {each("5 acrosses", "5 downs", "5s")} now")
  clue = puzzle.entry(1).clue
  expect linked(clue, loose_numbers(puzzle, puzzle.entry(1))[0].span, :mention(1))
    == [Piece.words("Take "), Piece.mention(1), Piece.words("s now")]
}

expect found_in("See 2,4") == ["2", "4"]
expect found_in("After 5 ac") == ["5 ac"]

// Every way to write this place that `Citation.parse` reads, apart from a letter set off by
// itself, as in "4 a day".
fn spellings(place: Place) -> List<Text> {
  short = if place.direction == :across { "ac" } else { "dn" }
  var all: List<Text> = ["{place.number}", place.short()]
  for word in [short, place.direction.name, place.direction.heading] {
    for joint in ["", " ", "-"] { all.push("{place.number}{joint}{word}") }
  }

  all
}

test "both of two references are found whole, however they're spelled and separated" {
  for first in spellings(Place { number: 5, direction: :across }) {
    for second in spellings(Place { number: 12, direction: :down }) {
      for between in [",", ", ", "/", " ", " & ", "+", "; "] {
        expect found_in("See {first}{between}{second}.") == [first, second]
        expect found_in("{second}{between}{first}") == [second, first]
      }
    }
  }
}

expect found_in("1,001 or 10,005 or 2,000,000").is_empty()

test "a number is found whole, even if an edit left it in two pieces" {
  clue: List<Piece> = [:words("See 5"), :words(" down")]
  [loose] = loose_in(clue) else panic("there's one number")
  expect loose.text == "5 down"
    and linked(clue, loose.span, :mention(9)) == [:words("See "), :mention(9)]
}

const fragments: List<Text> = [
  "3", "11", "007", " ", " ", "s", " down", ",", ".", "é", "[1]", "[?]", "[=4]", "(4)",
]

type Fragment = Int where 0 <= it < fragments.size

test "a mark quiets that one number, and changes no text, arrow or step" (picks: List<Fragment>) {
  var before = sample()
  id = id_of(before, "COMB")
  clue = read_clue(before, picks.map(pick => fragments[pick]).join(""))
  before.set_clue(id, clue)
  found = loose_numbers(before, before.entry(id))
  for i, loose in found {
    quiet = marked(clue, loose.span)
    var after = copy before
    after.set_clue(id, quiet)
    expect print_list(after) == print_list(before) and after.arrows() == before.arrows()
    expect solving_steps(after) == solving_steps(before)
    expect loose_numbers(after, after.entry(id)).map(it => it.text)
      == (found[..i] + found[i + 1..]).map(it => it.text)
    expect read_clue(after, write_clue(after, quiet)) == quiet
    expect unmarked(quiet, loose.span.piece + min(loose.span.start, 1)) == clue
  }
}

expect found_in("3s.3 or 5a:4 or 5 down.11") == ["3s", "3", "5a", "4", "5 down", "11"]
