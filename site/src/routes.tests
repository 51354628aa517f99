import ./layout { Spot, arrange, gutter }
import ./reach { solving_steps }
import ./sketches { SmallId, sketch }

fn is_on_edge(spot: Spot, point: Point) -> Bool {
  (point.x == spot.left() or point.x == spot.left() + slip_width)
    and spot.top < point.y < spot.top + slip_height
}

test "an arrow joins its own two slips, and goes behind none" (
  arrows: List<(SmallId, SmallId)>,
  unaided: List<SmallId>,
) {
  puzzle = sketch(8, arrows, unaided: unaided)
  map = arrange(puzzle, solving_steps(puzzle))
  routes = route_all(map, puzzle.arrows())
  expect routes.size == Set.of(arrows).size
  for route in routes {
    expect is_on_edge(map.spots[route.arrow.from], route.points[0])
    expect is_on_edge(map.spots[route.arrow.to], route.tip())
    for i in 1..route.points.size {
      (a, b) = (route.points[i - 1], route.points[i])
      is_in_gutter = (a.x - b.x).abs() <= gutter
      expect is_in_gutter or (a.y == b.y and map.slip_at((a.x + b.x) / 2, a.y) is none)
      expect 0 < b.y < map.height
    }
  }
}

test "the head points into the slip that needs the answer" {
  puzzle = sketch(2, [(1, 2), (2, 1)], unaided: [1])
  map = arrange(puzzle, solving_steps(puzzle))
  expect route_all(map, puzzle.arrows()).map(route => route.head(map))
    == ["M216 96 l12 -5 l-3 5 l3 5 z", "M276 126 l-12 -5 l3 5 l-3 5 z"]
}
