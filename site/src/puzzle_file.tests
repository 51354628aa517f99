expect read_puzzle(`{"title":"","entries":[],"next_id":1}`) == Puzzle()

test "someone else's JSON isn't taken for a blank puzzle" {
  text = each(`{}`, `[]`, `{"name": "something else"}`, `{"title": "Mine"}`, `{"entries": []}`)
  expect read_puzzle(text) is none
}
