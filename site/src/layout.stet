// Where each slip lies. There's a column for each step of the solve. Below those is a band for the
// entries that can't be reached, and another for those that have no arrows. Every band uses the
// same columns, so the gutters between them are always free for arrows.
import ./circles { groups_among, stuck_clusters }
import ./clue { Id }
import ./puzzle { Puzzle }
import ./reach { Steps }

pub const slip_width = 172
pub const slip_height = 90
pub const gutter = 60

const column_width = slip_width + gutter
const row_height = slip_height + 24
const margin = 14
const heading_height = 52
const min_columns = 4
const stuck_band_columns = 6

pub data Spot { column: Int, top: Int }

pub fn column_left(column: Int) -> Int { margin + gutter / 2 + column * column_width }

pub fn Spot.left(self) -> Int { column_left(@column) }

pub fn Spot.covers(self, x: Int, y: Int) -> Bool {
  @left() < x < @left() + slip_width and @top < y < @top + slip_height
}

pub type ZoneKind = step(Int) | stuck | unlinked

// A shaded part of the ground, and how many slips lie on it.
pub data Zone { key kind: ZoneKind, count: Int, left: Int, top: Int, width: Int, height: Int }

pub data Layout {
  columns: Int,
  height: Int = margin,
  spots: Map<Id, Spot> = Map(),
  zones: List<Zone> = [],
}

pub fn Layout.width(self) -> Int { @columns * column_width + 2 * margin }

pub fn Layout.slip_at(self, x: Int, y: Int) -> Id? {
  @spots.keys().first_where(id => @spots[id].covers(x, y))
}

pub fn arrange(puzzle: Puzzle, steps: Steps) -> Layout {
  var waves = List<List<Id>>(), unlinked = List<Id>()
  for id in puzzle.in_order() {
    step = steps.get(id) else continue
    if puzzle.needs(id).is_empty() and puzzle.needed_by(id).is_empty() {
      unlinked.push(id)
    } else {
      while waves.size < step { waves.push([]) }
      waves[step - 1].push(id)
    }
  }

  stuck = stuck_spots(puzzle, steps)
  var layout = Layout { columns: max(max(waves.size, columns_used(stuck)), min_columns) }
  layout.add_waves(puzzle, waves)
  layout.add_band(:stuck, stuck)
  layout.add_band(:unlinked, in_rows(unlinked, layout.columns))
  layout
}

fn Layout.add_waves(edit self, puzzle: Puzzle, waves: [List<Id>]) {
  rows = waves.map(wave => wave.size).max() else return
  height = heading_height + rows * row_height
  for column, wave in waves {
    left = margin + column * column_width
    @zones.push(Zone {
      kind: :step(column + 1),
      count: wave.size,
      left,
      top: @height,
      width: column_width,
      height,
    })
  }

  @lay(untangled(puzzle, waves, rows), height)
}

fn Layout.add_band(edit self, kind: ZoneKind, spots: Map<Id, Spot>) {
  lowest = spots.map((_, spot) => spot.top).max() else return
  (width, height) = (@columns * column_width, heading_height + lowest + row_height)
  @zones.push(Zone { kind, count: spots.size, left: margin, top: @height, width, height })
  @lay(spots, height)
}

// Adds a band's slips below everything so far.
fn Layout.lay(edit self, spots: Map<Id, Spot>, height: Int) {
  for id, spot in spots {
    @spots[id] = Spot { ..spot, top: @height + heading_height + spot.top }
  }

  @height += height + margin
}

// Sorts each column by where its slips' neighbors lie, a few times over, so that few arrows cross.
fn untangled(puzzle: Puzzle, waves: [List<Id>], rows: Int) -> Map<Id, Spot> {
  var spots = Map<Id, Spot>()
  for column, wave in waves { stack(edit spots, wave, Spot { column, top: 0 }, rows) }

  neighbors = Map.of(spots.keys(), id => (id, puzzle.needs(id) + puzzle.needed_by(id)))
  for _ in 0..4 {
    for column, wave in waves {
      ordered = wave.sorted_by(id => mean_top(spots, neighbors[id]) else spots[id].top)
      stack(edit spots, ordered, Spot { column, top: 0 }, rows)
      trade_places(edit spots, wave, neighbors)
    }
  }

  spots
}

// Swaps any two slips of a column whose arrows would then be more nearly level.
fn trade_places(edit spots: Map<Id, Spot>, wave: [Id], neighbors: Map<Id, List<Id>>) {
  for i, a in wave {
    for b in wave[..i] {
      before = slant(spots, [a, b], neighbors)
      swap_spots(edit spots, a, b)
      if slant(spots, [a, b], neighbors) >= before { swap_spots(edit spots, a, b) }
    }
  }
}

fn swap_spots(edit spots: Map<Id, Spot>, a: Id, b: Id) {
  held = spots[a]
  spots[a] = spots[b]
  spots[b] = held
}

fn slant(spots: Map<Id, Spot>, ids: [Id], neighbors: Map<Id, List<Id>>) -> Int {
  ids.sum(id => {
    tops = neighbors[id].filter_map(other => spots.get(other)?.top)
    tops.sum(top => (top - spots[id].top).pow(2))
  })
}

fn mean_top(spots: Map<Id, Spot>, ids: [Id]) -> Int? {
  tops = ids.filter_map(id => spots.get(id)?.top)
  if tops.is_empty() { none } else { tops.sum() / tops.size }
}

// Puts slips one below another, in the middle of the `rows` rows that begin at `start`.
fn stack(edit spots: Map<Id, Spot>, ids: [Id], start: Spot, rows: Int) {
  top = start.top + (rows - ids.size) * row_height / 2
  for row, id in ids { spots[id] = Spot { ..start, top: top + row * row_height } }
}

// Each cluster goes as high in the band as it fits, so that they lie side by side where they can.
fn stuck_spots(puzzle: Puzzle, steps: Steps) -> Map<Id, Spot> {
  var spots = Map<Id, Spot>()
  for cluster in stuck_clusters(puzzle, steps) {
    own = cluster_spots(puzzle, cluster)
    width = columns_used(own)
    corners = List.filled_by(max(stuck_band_columns - width, 0) + 1, column => Spot {
      column,
      top: first_free(spots, column, width),
    })

    corner = corners.min_by(it => it.top) else panic("there's at least one corner")
    for id, spot in own {
      spots[id] = Spot { column: corner.column + spot.column, top: corner.top + spot.top }
    }
  }

  spots
}

// Each group goes to the right of whatever it waits on. A circle runs clockwise, down one column
// and back up the one before.
fn cluster_spots(puzzle: Puzzle, cluster: [Id]) -> Map<Id, Spot> {
  var spots = Map<Id, Spot>()
  for group in groups_among(puzzle, cluster) {
    awaited = group.flat_map(id => puzzle.needs(id)).filter(id => spots.has(id))
    column = awaited.map(id => spots[id].column + 1).max() else 0
    top = max(first_free(spots, column, 1), mean_top(spots, awaited) else 0)
    if group.size <= 2 {
      stack(edit spots, group, Spot { column, top }, group.size)
      continue
    }

    rows = group.size.ceil_div(2)
    start = Spot { column, top: max(top, first_free(spots, column, 2)) }
    stack(edit spots, group[..1] + group[1 + rows..].reversed(), start, rows)
    stack(edit spots, group[1..1 + rows], Spot { ..start, column: column + 1 }, rows)
  }

  spots
}

fn columns_used(spots: Map<Id, Spot>) -> Int {
  spots.map((_, spot) => spot.column + 1).max() else 0
}

// The height below which `width` columns, from this one on, are all empty.
fn first_free(spots: Map<Id, Spot>, column: Int, width: Int) -> Int {
  spots.values()
      .filter(spot => column <= spot.column < column + width)
      .map(spot => spot.top + row_height)
      .max()
    else 0
}

fn in_rows(ids: [Id], columns: Int) -> Map<Id, Spot> {
  var spots = Map<Id, Spot>()
  for i, id in ids {
    spots[id] = Spot { column: i % columns, top: i / columns * row_height }
  }

  spots
}
