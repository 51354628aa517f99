// A puzzle as a file that the setter keeps.
import json
import ./puzzle { Puzzle }

pub fn write_puzzle(puzzle: Puzzle) -> Text {
  // Every file that's saved opens as it was saved.
  claim read_puzzle(result) == puzzle

  json.encode(puzzle)
}

pub fn read_puzzle(text: Str) -> Puzzle? {
  puzzle = try json.try_decode<Puzzle>(text)
  if puzzle.entries.is_empty() { none } else { puzzle }
}
