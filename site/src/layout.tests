import ./pasting/list { read_list }
import ./reach { solving_steps }
import ./sketches { SmallId, list_with_steps, sketch }

test "there's a zone for each step, one for the unreachable and one for those without arrows" {
  puzzle = sketch(11, [(1, 2), (1, 3), (4, 5), (5, 4), (5, 6)])
  zones = arrange(puzzle, solving_steps(puzzle)).zones
  expect zones.map(zone => zone.kind) == [:step(1), :step(2), :stuck, :without_arrows]
  expect zones.map(zone => zone.count) == [1, 2, 3, 5]
}

test "a few entries without arrows stay with the other ways in, and a step of six is one column" {
  puzzle = sketch(9, [(1, 2), (1, 3), (1, 4), (1, 5), (1, 6), (1, 7), (2, 8)])
  spots = arrange(puzzle, solving_steps(puzzle)).spots
  expect puzzle.in_order().map(id => spots[id].column) == [0, 1, 1, 1, 1, 1, 1, 2, 0]
}

test "a step that's too tall wraps, with the entries that lead further in its last column" {
  puzzle = read_list(list_with_steps([1, 8, 1]))
  spots = arrange(puzzle, solving_steps(puzzle)).spots
  expect puzzle.in_order().map(id => spots[id].column) == [0, 2, 1, 1, 1, 1, 2, 2, 2, 3]
}

test "the height is used before a step is split, or its entries without arrows are set apart" {
  cases: List<(List<Int>, Int)> = [
    ([5, 5, 8, 7, 2, 3], 6),
    ([5, 9, 8, 5, 3], 5),
    ([8, 2, 8, 7, 2, 3], 6),
    ([2, 16, 5, 4, 3], 6),
    ([1, 12, 1, 1, 1, 1, 1, 1, 1], 9),
  ]
  for (sizes, columns) in cases {
    puzzle = read_list(list_with_steps(sizes))
    layout = arrange(puzzle, solving_steps(puzzle))
    expect columns_used(layout.spots) == columns and layout.zones.map(zone => zone.count) == sizes
  }
}

test "unreachable clusters lie side by side" {
  puzzle = sketch(4, [(1, 1), (1, 2), (3, 3), (3, 4)])
  spots = arrange(puzzle, solving_steps(puzzle)).spots
  expect [1, 2, 3, 4].map(id => spots[id].column) == [0, 1, 2, 3]
}

test "every slip lies in its own zone, and clear of the others" (
  arrows: List<(SmallId, SmallId)>,
  unaided: List<SmallId>,
) {
  puzzle = sketch(8, arrows, unaided: unaided)
  steps = solving_steps(puzzle)
  layout = arrange(puzzle, steps)
  expect layout.spots.size == 8
  for id, spot in layout.spots {
    [zone] = layout.zones.filter(it => holds(it, spot)) else panic("it should lie in one zone")
    expect steps.get(id) == match zone.kind {
      :step(step) => some(step)
      :without_arrows => some(1)
      :stuck => none
    }

    expect layout.spots.count(
      (_, it) => it.column == spot.column and (it.top - spot.top).abs() < row_height
    ) == 1
  }
}

fn holds(zone: Zone, spot: Spot) -> Bool {
  zone.left <= spot.left() <= zone.left + zone.width - slip_width
    and zone.top <= spot.top <= zone.top + zone.height - slip_height
}
