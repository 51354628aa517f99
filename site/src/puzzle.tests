import ./sketches { first_part }

const one_across = Place { number: 1, direction: :across }
const one_down = Place { number: 1, direction: :down }
const two_down = Place { number: 2, direction: :down }

// Returns a puzzle in which 2 down mentions 1 across, and the ids of 1 across and 2 down.
fn bee_and_drone() -> (Puzzle, Id, Id) {
  var puzzle = Puzzle()
  bee = puzzle.add(one_across, "BEE") else panic("the place is free")
  drone = puzzle.add(two_down, "DRONE") else panic("the place is free")
  puzzle.set_clue(drone, [:words("Idle "), :mention(bee)])
  (puzzle, bee, drone)
}

test "a place can't be given out twice" {
  var (puzzle, _, _) = bee_and_drone()
  expect puzzle.add(one_across) is none
}

test "a citation gives the direction only when two entries share the number" {
  var (puzzle, bee, drone) = bee_and_drone()
  expect puzzle.cite(first_part(bee)).printed() == "1"
  puzzle.renumber(first_part(drone), one_down)
  expect puzzle.cite(first_part(bee)).printed() == "1 across"
    and puzzle.cite(first_part(drone)).printed() == "1 down"
}

test "taking another entry's place swaps the two" {
  var (puzzle, bee, drone) = bee_and_drone()
  puzzle.renumber(first_part(bee), two_down)
  expect puzzle.at(two_down) == first_part(bee) and puzzle.at(one_across) == first_part(drone)
}

test "a shift moves the later numbers, unless they'd clash or run out" {
  var (puzzle, bee, drone) = bee_and_drone()
  expect puzzle.can_shift(2, -1)
  expect not puzzle.can_shift(1, -1) and not puzzle.can_shift(2, 998)
  _ = puzzle.add(one_down)
  expect not puzzle.can_shift(2, -1)
  puzzle.shift(2, 3)
  expect puzzle.entry(bee).places[0].number == 1 and puzzle.entry(drone).places[0].number == 5
}

test "deleting an entry leaves a gap that remembers its answer" {
  var (puzzle, bee, drone) = bee_and_drone()
  puzzle.delete(bee)
  expect puzzle.entry(drone).clue == [:words("Idle "), :gap("BEE")]
}

test "a saved puzzle reads back, unless it mentions an entry that it doesn't have" {
  (puzzle, _, _) = bee_and_drone()
  saved = json.encode(puzzle)
  expect json.try_decode<Puzzle>(saved) == puzzle
  expect json.try_decode<Puzzle>(saved.replace(`"mention":1`, `"mention":7`)) is none
}

test "a puzzle that was saved before there were marks reads as it was" {
  saved = `{"title":"Mine","entries":[[1,{"label":{"number":1,"direction":"across"},`
    + `"answer":"BEE","clue":[{"words":"Team of 11"}],"is_unaided":false}],`
    + `[2,{"label":{"number":2,"direction":"across"},"answer":"DRONE","clue":[{"words":"Idle "},`
    + `{"mention":1},{"words":" "},{"gap":""}],"is_unaided":false}]],"next_id":3}`
  var expected = Puzzle(title: "Mine")
  _ = expected.add(one_across, "BEE")
  _ = expected.add(Place { number: 2, direction: :across }, "DRONE")
  expected.set_clue(1, [:words("Team of 11")])
  expected.set_clue(2, [:words("Idle "), :mention(1), :words(" "), :gap("")])
  expect json.decode<Puzzle>(saved) == expected
}

test "a place is added only if it's free, and an entry has twelve at most" {
  var (puzzle, bee, _) = bee_and_drone()
  expect not puzzle.add_place(bee, two_down) and not puzzle.add_place(bee, one_across)
  for number in 2..=13 {
    expect puzzle.add_place(bee, Place { number, direction: :across }) == (number <= 12)
  }

  expect puzzle.add(Place { number: 12, direction: :across }) is none
  expect puzzle.free_place() == Place { number: 13, direction: :across }
}

test "a swap moves just two parts, even of one entry, and a shift can't make its parts clash" {
  var (puzzle, bee, drone) = bee_and_drone()
  expect puzzle.add_place(bee, one_down)
  puzzle.renumber(first_part(drone), one_across)
  expect puzzle.entry(bee).places == [two_down, one_down]
  puzzle.renumber(first_part(bee), one_down)
  expect puzzle.entry(bee).places == [one_down, two_down] and not puzzle.can_shift(2, -1)
}

test "a saved entry is refused if it has no place, a place twice, or another's" {
  var (puzzle, bee, _) = bee_and_drone()
  expect puzzle.add_place(bee, one_down)
  (saved, own) = (json.encode(puzzle), json.encode(puzzle.entry(bee).places))
  expect json.try_decode<Puzzle>(saved) == puzzle
  wrong: List<List<Place>> = [[], [one_down, one_down], [one_down, two_down]]
  for places in wrong {
    expect json.try_decode<Puzzle>(saved.replace(own, json.encode(places))) is none
  }
}

test "a saved puzzle is refused if it mentions a part that isn't one of several" {
  var (puzzle, bee, drone) = bee_and_drone()
  expect puzzle.add_place(bee, one_down)
  puzzle.set_clue(drone, [:part(first_part(bee))])
  (saved, own) = (json.encode(puzzle), json.encode(first_part(bee)))
  expect json.try_decode<Puzzle>(saved) == puzzle
  for (id, index) in [(bee, 2), (bee, -1), (drone, 0), (7, 0)] {
    expect json.try_decode<Puzzle>(saved.replace(own, json.encode(Part { id, index }))) is none
  }
}
