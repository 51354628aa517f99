// The course of each arrow. It curves only in the gutters, and crosses a column in the space
// between two slips, so it never goes behind one and seems to end there.
import ./clue { Id }
import ./layout { Layout, column_left, slip_height, slip_width }
import ./puzzle { Arrow }

const head_length = 9
const lane_width = 4
const clearance = 2 * lane_width

pub data Point { x: Int, y: Int }

pub data Route { key arrow: Arrow, points: List<Point> }

type Side = left | right

// Where an arrow meets a slip. `other_top` is the height of the slip at its other end.
data End { arrow: Arrow, is_head: Bool, slip: Id, side: Side, other_top: Int }

pub fn route_all(layout: Layout, arrows: [Arrow]) -> List<Route> {
  ends = arrows.flat_map(arrow => ends_of(layout, arrow))
  var routes = List<Route>(), used_lanes = List<Point>()
  for i, arrow in arrows {
    (tail, head) =
      (attachment(layout, ends[2 * i], ends), attachment(layout, ends[2 * i + 1], ends))
    var points: List<Point> = [tail]
    for column in between(layout.spots[arrow.from].column, layout.spots[arrow.to].column) {
      left = column_left(column)
      straight = tail.y + (head.y - tail.y) * (left + slip_width / 2 - tail.x) / (head.x - tail.x)
      lane = free_lane(layout, column, straight, used_lanes)
      used_lanes.push(lane)
      far = Point { ..lane, x: left + slip_width }
      points.extend(if tail.x < head.x { [lane, far] } else { [far, lane] })
    }

    points.push(head)
    routes.push(Route { arrow, points })
  }

  routes
}

// Within a column, arrows go down on the right and up on the left, so a circle looks like one.
fn ends_of(layout: Layout, arrow: Arrow) -> List<End> {
  (from, to) = (layout.spots[arrow.from], layout.spots[arrow.to])
  is_onward = (from.column, from.top) <= (to.column, to.top)
  leaves: Side = if is_onward { :right } else { :left }
  arrives: Side = if is_onward == (from.column == to.column) { :right } else { :left }
  [
    End { arrow, is_head: false, slip: arrow.from, side: leaves, other_top: to.top },
    End { arrow, is_head: true, slip: arrow.to, side: arrives, other_top: from.top },
  ]
}

// The arrows that share a side of a slip are spread along it.
fn attachment(layout: Layout, end: End, ends: [End]) -> Point {
  sharing =
    ends.filter(it => it.slip == end.slip and it.side == end.side).sorted_by(it => it.other_top)
  rank = sharing.find(end) else panic("it's one of the ends")
  spot = layout.spots[end.slip]
  Point {
    x: spot.left() + (if end.side == :right { slip_width } else { 0 }),
    y: spot.top + slip_height * (rank + 1) / (sharing.size + 1),
  }
}

fn between(from: Int, to: Int) -> List<Int> {
  count = max((to - from).abs() - 1, 0)
  List.filled_by(count, i => if from < to { from + 1 + i } else { from - 1 - i })
}

// Finds a way across a column that's near `wanted`, and if it can, one that no other arrow takes.
fn free_lane(layout: Layout, column: Int, wanted: Int, used: [Point]) -> Point {
  x = column_left(column)
  tops = layout.spots.values().filter(spot => spot.column == column).map(spot => spot.top)
  var heights: List<Int> = [wanted]
  for top in tops {
    for lane in 2..=4 {
      heights.extend([top - lane * lane_width, top + slip_height + lane * lane_width])
    }
  }

  heights.retain(y => not tops.any(top => top - clearance < y < top + slip_height + clearance))
  best = heights.min_by(y => {
    crowding = used.count(lane => lane.x == x and (lane.y - y).abs() < lane_width)
    (y - wanted).abs() + crowding * slip_height
  })

  Point { x, y: best else panic("there's always room above the first slip") }
}

// The arrow's shaft, as an SVG path.
pub fn Route.shaft(self, layout: Layout) -> Text {
  (tail, tip) = (@points[0], @tip())
  neck = Point { ..tip, x: tip.x - @heading(layout) * head_length }
  var path = "M{tail.x} {tail.y}"
  if tail.x == tip.x {
    bulge = tip.x - @heading(layout) * 44
    return "{path} C{bulge} {tail.y} {bulge} {tip.y} {neck.x} {neck.y}"
  }

  for i in 1..@points.size {
    (from, to) = (@points[i - 1], if i == @points.size - 1 { neck } else { @points[i] })
    middle = (from.x + to.x) / 2
    path.add(" C{middle} {from.y} {middle} {to.y} {to.x} {to.y}")
  }

  path
}

// The arrow's head, as an SVG path.
pub fn Route.head(self, layout: Layout) -> Text {
  back = -@heading(layout)
  "M{@tip().x} {@tip().y} l{back * (head_length + 3)} -5 l{back * -3} 5 l{back * 3} 5 z"
}

fn Route.tip(self) -> Point { @points[@points.size - 1] }

// This is 1 if the arrow arrives pointing right, and -1 if it arrives pointing left.
fn Route.heading(self, layout: Layout) -> Int {
  if @tip().x == layout.spots[@arrow.to].left() { 1 } else { -1 }
}
