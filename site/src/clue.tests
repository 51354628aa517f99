test "cutting takes out every mention of the entry, and closes up the spaces" {
  clue: List<Piece> = [:mention(3), :words(" or "), :mention(3), :words(", with "), :mention(4)]
  expect without_mentions(clue, 3) == [:words("or"), :words(", with "), :mention(4)]
}

test "cutting keeps a space that's all there is between two words" {
  expect without_mentions([:words("Go "), :mention(3), :words("wards")], 3)
    == [:words("Go "), :words("wards")]
  expect joined(without_mentions([:words("Idle "), :mention(3), :mention(3), :mention(4)], 3))
    == [:words("Idle "), :mention(4)]
}

const awkward: List<Piece> = [
  :words(" "), :words("é "), :words(" é"), :words("4"), :words(""), :words("."), :mention(3),
  :mention(4), :gap(""), :only_number("4"),
]

// The clue's words as they print, without their full stops, and with `third` for entry 3.
fn words_of(clue: [Piece], third: Str = "") -> List<Text> {
  text = spaced(clue)
    .map(piece => match piece {
      :words(words) => words.replace(".", "")
      :mention(3) => copy third
      else => "x"
    })
    .join("")
  text.words().list().map(word => copy word)
}

test "cutting or spelling out never runs two words together, or splits one" {
  for code in 0..awkward.size.pow(5) {
    clue = List.filled_by(5, i => awkward[code / awkward.size.pow(i) % awkward.size])
    expect words_of(without_mentions(clue, 3)) == words_of(clue)
    expect words_of(spelled_out(clue, 3, "bee")) == words_of(clue, third: "bee")
  }
}
