// Small puzzles for tests.
import ./clue { Id, Part, Piece }
import ./place { Place }
import ./puzzle { Puzzle }
import ./sample { sample }

pub type SmallId = Int where 1 <= it <= 8

// Entries 1 to `count` across, whose ids are their numbers. An arrow (a, b) means that b needs a.
pub fn sketch(
  count: Int,
  arrows: [(SmallId, SmallId)],
  unaided: [SmallId] = [],
  gaps: [SmallId] = [],
) -> Puzzle {
  var puzzle = Puzzle()
  for number in 1..=count { _ = puzzle.add(Place { number, direction: :across }) }
  for (from, to) in arrows {
    puzzle.set_clue(to, puzzle.entry(to).clue + [Piece.mention(from)])
  }

  for id in gaps { puzzle.set_clue(id, puzzle.entry(id).clue + [Piece.gap("")]) }
  for id in unaided { puzzle.set_unaided(id, true) }
  puzzle
}

pub fn id_of(puzzle: Puzzle, answer: Str) -> Id {
  puzzle.in_order().first_where(id => puzzle.entry(id).answer == answer)
    else panic("no such answer")
}

pub fn first_part(id: Id) -> Part { Part { id, index: 0 } }

// The sample, in which MOON has become BLUE MOON at 4 across and 16 down, and that entry's id.
pub fn blue_moon() -> (Puzzle, Id) {
  var puzzle = sample()
  id = id_of(puzzle, "MOON")
  puzzle.set_answer(id, "BLUE MOON")
  expect puzzle.add_place(id, Place { number: 16, direction: :down })
  (puzzle, id)
}

// Gives each character a piece of its own, to compare clues however their words are divided.
pub fn by_character(clue: [Piece]) -> List<Piece> {
  clue.flat_map(piece => {
    :words(words) = piece else return List.filled(1, piece)
    words.char_list().map(c => Piece.words("{c}"))
  })
}

// A list to paste, whose steps have these many entries.
pub fn list_with_steps(sizes: [Int]) -> Text {
  var list = "Across"
  for step, size in sizes {
    first = sizes[..step].sum() + 1
    for i in 0..size {
      before = if step == 0 { "" } else { "{first - sizes[step - 1] + i % sizes[step - 1]} " }
      list.add("\n{first + i} After {before}(4)")
    }
  }

  list
}
