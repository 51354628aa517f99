import ../printing { print_list }
import ./list { BadLine, places_in, read_list }

test "a later number takes its written direction, or else its See line's, or else the heading's" {
  for joint in [",", ", ", "/"] {
    expect places_in("Across\n1{joint}5 Play (3,7)") == "1a,5a"
    expect places_in("Down\n1a{joint}5. Play (3,7)") == "1a,5d"
    expect places_in("1d{joint}5 Play (3,7)") == "1d,5d"
    for see in ["See 1", "see 1 across", "See 1a."] {
      expect places_in("Across\n1{joint}5 Play (3,7)\nDown\n5 {see}") == "1a,5d"
    }

    for written in ["d", "D", "dn", "-down", " dn", " down"] {
      expect places_in("Across\n1{joint}5{written} Play (3,7)") == "1a,5d"
      expect places_in("Across\n1{joint}5{written}{joint}9 Play\n5 See 1") == "1a,5d,9a 5a"
    }
  }
}

test "a clue with several places keeps its first word, unless that's a direction in lower case" {
  for wording in [
    "Down there", "ACROSS it", "a play", "d’Arc", "down-and-out", "down, out", "7 up",
  ] {
    list = "Across\n1,5 {wording} (3,7)\n5 See 1\n"
    expect print_list(read_list(list)) == list
  }
}

expect print_list(read_list("Across\n1,5 down the hatch (3,7)"))
  == "Across\n1,5 the hatch (3,7)\n\nDown\n5 See 1\n"

expect places_in("Across\n01,05 Play\nDown\n05 See 01") == "1a,5d"

expect read_list("Down\n1,2,3,4,5,6,7,8,9,10,11,12 Long").entry(1).places.size == 12

expect read_list("Down\n1,2,3,4,5,6,7,8,9,10,11,12,13 Long") fails BadLine {
  number: 2,
  problem: "has more than 12 places",
}

test "a line whose numbers break off is refused" {
  head = each("1,", "1,5,", "1,0", "1,1000", "1,5th", "1,,5", "1.5")
  expect read_list("Across\n{head} Play (3,7)") fails BadLine { number: 2, .. }
}
