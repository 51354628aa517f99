test "a new mention fills its own gap before any other" {
  clue: List<Piece> = [:gap("BEE"), :words(" and "), :gap("HIVE")]
  expect with_mention(clue, 7, "HIVE") == [:gap("BEE"), :words(" and "), :mention(7)]
  expect with_mention(clue, 7, "WASP") == [:mention(7), :words(" and "), :gap("HIVE")]
}

test "cutting a new mention leaves the clue as it was" {
  clue: List<Piece> = [:words("Idle "), :mention(3)]
  expect without_mentions(with_mention(clue, 7, "HIVE"), 7) == clue
}

test "cutting takes out every mention of the entry, and closes up the spaces" {
  clue: List<Piece> = [:mention(3), :words(" or "), :mention(3), :words(", with "), :mention(4)]
  expect without_mentions(clue, 3) == [:words("or"), :words(", with "), :mention(4)]
}
