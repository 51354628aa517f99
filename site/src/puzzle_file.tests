import ./place { Place }

expect read_puzzle(`{"title":"","entries":[],"next_id":1}`) == Puzzle()

test "someone else's JSON isn't taken for a blank puzzle" {
  text = each(`{}`, `[]`, `{"name": "something else"}`, `{"title": "Mine"}`, `{"entries": []}`)
  expect read_puzzle(text) is none
}

test "whatever next_id a file has, entries can be added, and what's then saved opens again" {
  top = Int.max_value()
  next_id = each(Int.min_value(), -1, 0, 1, top - 3, top - 1, top)
  var puzzle = read_puzzle(json.fill(`{"next_id": ?}`, next_id)) else panic("it was refused")
  for number in 1..=6 {
    _ = puzzle.add(Place { number, direction: :across })
    expect puzzle.entries.size == number and read_puzzle(write_puzzle(puzzle)) == puzzle
  }
}

test "a file keeps the choice of short references, which is off if it was saved without one" {
  var puzzle = read_puzzle(`{"title":"Mine","entries":[],"next_id":1}`) else panic("it was refused")
  expect not puzzle.has_short_references
  puzzle.set_short_references(true)
  expect read_puzzle(write_puzzle(puzzle))?.has_short_references == true
}
