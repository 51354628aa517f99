import ./notation { read_clue, write_piece }
import ./sample { sample }
import ./sketches { blue_moon, first_part, id_of }

// The field's text after Tab or Enter.
fn accepted(puzzle: Puzzle, own: Id, source: Str, caret: Int) -> Text {
  found = suggest(puzzle, own, source, caret) else return source
  first = found.mentions.first() else return source
  found.before + write_piece(puzzle, first) + found.after
}

test "wherever the caret is, Tab and Enter don't change what a finished mention means" {
  var puzzle = sample()
  puzzle.set_answer(id_of(puzzle, "MOON"), "3D FILM")
  own = id_of(puzzle, "NECTAR")
  for id, entry in puzzle.entries {
    for name in [
      entry.places[0].short(),
      entry.places[0].long(),
      puzzle.cite(first_part(id)).printed(),
      entry.name(),
    ] {
      source = "See [{name}], or [7] too"
      for caret in 0..=source.size {
        expect read_clue(puzzle, accepted(puzzle, own, source, caret)) == read_clue(puzzle, source)
      }
    }
  }
}

const fragments: List<Text> = ["[", "]", " ", "word", "[4a]", "[?WASP]"]
type Fragment = Int where 0 <= it < fragments.size

test "a new mention takes none of the words that follow it" (picks: List<Fragment>) {
  rest = " or " + picks.map(pick => fragments[pick]).join("")
  expect accepted(sample(), 1, "See [be" + rest, "See [be".size).ends_with(rest)
}

test "a name that has been begun is finished, with or without its closing bracket" {
  source = each("See [be or [4a]", "See [be] or [4a]")
  expect accepted(sample(), 1, source, "See [be".size) == "See [3d] or [4a]"
}

test "Tab and Enter keep a part a part, and the whole the whole" {
  (puzzle, _) = blue_moon()
  for source in ["[4]", "[16]", "[16d]", "[4,16]", "[4a,16d]", "[4, 16]", "[blue moon]", "[16,4]"] {
    for caret in 0..=source.size {
      expect read_clue(puzzle, accepted(puzzle, 1, source, caret)) == read_clue(puzzle, source)
    }
  }

  for (begun, finished) in [("[16", "[16d]"), ("[4,", "[4a,16d]"), ("[blu", "[4a,16d]")] {
    expect accepted(puzzle, 1, begun, begun.size) == finished
  }
}

test "an answer is named, and offered, with either a hyphen or an en dash" {
  var puzzle = sample()
  id = id_of(puzzle, "MOON")
  puzzle.set_answer(id, each("HALF-TIME", "HALF–TIME"))
  start = "[half{each("-", "–")}t"
  expect suggest(puzzle, 1, start, start.size)?.mentions == some([Piece.mention(id)])
  expect read_clue(puzzle, "{start}ime]") == [:mention(id)]
}
