import ./sample { sample }

fn found_in(words: Str) -> List<Text> {
  loose_numbers(sample(), [Piece.words(words)]).map(it => it.text)
}

expect found_in("3’s “5 Across”, 11a or 2 downs") == ["3", "5 Across", "11a", "2"]
expect found_in("M4 at 3.15 on the 3rd, for £5 or 1,000").is_empty()
expect found_in("Catch 22 or 3 across").is_empty()

test "tying a number leaves the words round it as they were" {
  clue: List<Piece> = [:mention(1), :words(" é 3 and 4")]
  loose = loose_numbers(sample(), clue)[0]
  expect tied(clue, loose, 9) == [:mention(1), :words(" é "), :mention(9), :words(" and 4")]
}

expect found_in("See 2,4") == ["2", "4"]
expect found_in("After 5 ac") == ["5 ac"]
