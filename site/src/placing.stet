// Sets out the slips within one band of the map. Heights here are from the top of that band.
import ./circles { groups_among, stuck_clusters }
import ./clue { Id }
import ./layout { Spot, row_height }
import ./puzzle { Puzzle }
import ./reach { Steps }

const stuck_band_columns = 6

// Sorts each column by where its slips' neighbors lie, a few times over, so that few arrows cross.
pub fn untangled(puzzle: Puzzle, columns: [List<Id>], rows: Int) -> Map<Id, Spot> {
  var spots = Map<Id, Spot>()
  for column, slips in columns { stack(edit spots, slips, Spot { column, top: 0 }, rows) }

  neighbors = Map.of(spots.keys(), id => (id, puzzle.needs(id) + puzzle.needed_by(id)))
  for _ in 0..4 {
    for column, slips in columns {
      ordered = slips.sorted_by(id => mean_top(spots, neighbors[id]) else spots[id].top)
      stack(edit spots, ordered, Spot { column, top: 0 }, rows)
      trade_spots(edit spots, slips, neighbors)
    }
  }

  spots
}

// Swaps any two slips of a column whose arrows would then be more nearly level.
fn trade_spots(edit spots: Map<Id, Spot>, slips: [Id], neighbors: Map<Id, List<Id>>) {
  for i, a in slips {
    for b in slips[..i] {
      before = slant(spots, [a, b], neighbors)
      swap_spots(edit spots, a, b)
      if slant(spots, [a, b], neighbors) >= before { swap_spots(edit spots, a, b) }
    }
  }
}

fn swap_spots(edit spots: Map<Id, Spot>, a: Id, b: Id) {
  held = spots[a]
  spots[a] = spots[b]
  spots[b] = held
}

fn slant(spots: Map<Id, Spot>, ids: [Id], neighbors: Map<Id, List<Id>>) -> Int {
  ids.sum(id => {
    tops = neighbors[id].filter_map(other => spots.get(other)?.top)
    tops.sum(top => (top - spots[id].top).pow(2))
  })
}

fn mean_top(spots: Map<Id, Spot>, ids: [Id]) -> Int? {
  tops = ids.filter_map(id => spots.get(id)?.top)
  if tops.is_empty() { none } else { tops.sum() / tops.size }
}

// Puts slips one below another, in the middle of the `rows` rows that begin at `start`.
fn stack(edit spots: Map<Id, Spot>, ids: [Id], start: Spot, rows: Int) {
  top = start.top + (rows - ids.size) * row_height / 2
  for row, id in ids { spots[id] = Spot { ..start, top: top + row * row_height } }
}

// Each cluster goes as high in the band as it fits, so that they lie side by side where they can.
pub fn stuck_spots(puzzle: Puzzle, steps: Steps) -> Map<Id, Spot> {
  var spots = Map<Id, Spot>()
  for cluster in stuck_clusters(puzzle, steps) {
    own = cluster_spots(puzzle, cluster)
    width = columns_used(own)
    corners = List.filled_by(max(stuck_band_columns - width, 0) + 1, column => Spot {
      column,
      top: first_free(spots, column, width),
    })

    corner = corners.min_by(it => it.top) else panic("there's at least one corner")
    for id, spot in own {
      spots[id] = Spot { column: corner.column + spot.column, top: corner.top + spot.top }
    }
  }

  spots
}

// Each group goes to the right of whatever it waits on. A circle runs clockwise, down one column
// and back up the one before.
fn cluster_spots(puzzle: Puzzle, cluster: [Id]) -> Map<Id, Spot> {
  var spots = Map<Id, Spot>()
  for group in groups_among(puzzle, cluster) {
    awaited = group.flat_map(id => puzzle.needs(id)).filter(id => spots.has(id))
    column = awaited.map(id => spots[id].column + 1).max() else 0
    top = max(first_free(spots, column, 1), mean_top(spots, awaited) else 0)
    if group.size <= 2 {
      stack(edit spots, group, Spot { column, top }, group.size)
      continue
    }

    rows = group.size.ceil_div(2)
    start = Spot { column, top: max(top, first_free(spots, column, 2)) }
    stack(edit spots, group[..1] + group[1 + rows..].reversed(), start, rows)
    stack(edit spots, group[1..1 + rows], Spot { ..start, column: column + 1 }, rows)
  }

  spots
}

pub fn columns_used(spots: Map<Id, Spot>) -> Int {
  spots.map((_, spot) => spot.column + 1).max() else 0
}

// The height below which `width` columns, from this one on, are all empty.
fn first_free(spots: Map<Id, Spot>, column: Int, width: Int) -> Int {
  spots.values()
      .filter(spot => column <= spot.column < column + width)
      .map(spot => spot.top + row_height)
      .max()
    else 0
}

pub fn in_rows(ids: [Id], columns: Int) -> Map<Id, Spot> {
  var spots = Map<Id, Spot>()
  for i, id in ids {
    spots[id] = Spot { column: i % columns, top: i / columns * row_height }
  }

  spots
}
