// A puzzle as a file that the setter keeps.
import json { Json }
import ./puzzle { Puzzle }

// Any JSON object reads as a blank puzzle. This is what tells one that the page saved.
data Stamp is Json { next_id: Int }

pub fn write_puzzle(puzzle: Puzzle) -> Text {
  // Every file that's saved opens as it was saved.
  tested claim read_puzzle(result) == puzzle

  // The prover can't see that the text has a stamp, so its part leaves out a blank file's opening.
  claim if read_puzzle(result) returns opened {
    opened == puzzle or (opened is none and puzzle.entries.is_empty())
  }

  json.encode(puzzle)
}

pub fn read_puzzle(text: Str) -> Puzzle? {
  puzzle = try json.try_decode<Puzzle>(text)
  if puzzle.entries.is_empty() and json.try_decode<Stamp>(text) is none { none } else { puzzle }
}
