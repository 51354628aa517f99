// The puzzle that the page opens with. Its three anagrams make a circle on purpose.
//
//     . . N E C T A R . . . . .
//     . . . . A . . . . B . . .
//     . M O O N . H O N E Y . .
//     . . . . T . O . . E . G .
//     . . Q U E E N . . . . R .
//     . . . . R . E . . D . O .
//     . . . D . . Y . . E . O .
//     . . T R A N C E . C O M B
//     . . . O . . O . . A . . R
//     . H O N E Y M O O N . . I
//     . I . E . . B . . T . . D
//     . V . . . . . . . E . . E
//     C E L L . . S W A R M . .
import ./notation { read_clue }
import ./place { Direction, Number, Place }
import ./puzzle { Puzzle }

const rows: List<(Number, Direction, Text, Text)> = [
  (1, :across, "NECTAR", "[TRANCE] broken for divine drink"),
  (4, :across, "MOON", "Low note from satellite"),
  (5, :across, "HONEY", "Perfect yard for produce of [BEE]"),
  (7, :across, "QUEEN", "Rock band’s leading [BEE]"),
  (10, :across, "TRANCE", "Wild [CANTER] ends in a daze"),
  (11, :across, "COMB", "Search for company doctor"),
  (13, :across, "HONEYMOON", "Trip after match, with [HONEY] over the [MOON]"),
  (14, :across, "CELL", "Flog, we hear, a bit of [HONEYCOMB]"),
  (15, :across, "SWARM", "Second cordial for [BEE] and company"),
  (2, :down, "CANTER", "[NECTAR] drunk at an easy pace"),
  (3, :down, "BEE", "Worker’s complaint cut short"),
  (5, :down, "HONEYCOMB", "Waxwork, with [HONEY] on [COMB]"),
  (6, :down, "GROOM", "Stable partner for [BRIDE]?"),
  (8, :down, "DECANTER", "Bottle of French [CANTER]"),
  (9, :down, "DRONE", "Doctor one idle [BEE]"),
  (12, :down, "BRIDE", "Book journey — she’s off on [HONEYMOON]"),
  (13, :down, "HIVE", "Husband, I have a home for [SWARM]"),
]

pub fn sample() -> Puzzle {
  var puzzle = Puzzle(title: "Hive Minds")
  for (number, direction, answer, _) in rows { _ = puzzle.add(Place { number, direction }, answer) }
  for (number, direction, answer, clue) in rows {
    id = puzzle.at(Place { number, direction })?.id else panic("every row was added")
    puzzle.set_clue(id, read_clue(puzzle, clue))
    puzzle.set_unaided(id, answer == "QUEEN")
  }

  puzzle
}
