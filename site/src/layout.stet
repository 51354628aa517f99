// Where each slip lies. There's a zone for each step of the solve. Below those is a band for the
// entries that can't be reached, and another for those that have no arrows. Every band uses the
// same columns, so the gutters between them are always free for arrows.
import ./clue { Id }
import ./placing { columns_used, in_rows, stuck_spots, untangled }
import ./puzzle { Puzzle }
import ./reach { Steps }

pub const slip_width = 172
pub const slip_height = 90
pub const gutter = 60

const column_width = slip_width + gutter
pub const row_height = slip_height + 24
const margin = 14
const heading_height = 52
const min_columns = 4
const min_rows = 5

pub data Spot { column: Int, top: Int }

pub fn column_left(column: Int) -> Int { margin + gutter / 2 + column * column_width }

pub fn Spot.left(self) -> Int { column_left(@column) }

pub fn Spot.covers(self, x: Int, y: Int) -> Bool {
  @left() < x < @left() + slip_width and @top < y < @top + slip_height
}

pub type ZoneKind = step(Int) | stuck | unlinked

// A shaded part of the ground, and how many slips lie on it.
pub data Zone { key kind: ZoneKind, count: Int, left: Int, top: Int, width: Int, height: Int }

pub data Layout {
  columns: Int,
  height: Int = margin,
  spots: Map<Id, Spot> = Map(),
  zones: List<Zone> = [],
}

pub fn Layout.width(self) -> Int { @columns * column_width + 2 * margin }

pub fn Layout.slip_at(self, x: Int, y: Int) -> Id? {
  @spots.keys().first_where(id => @spots[id].covers(x, y))
}

pub fn arrange(puzzle: Puzzle, steps: Steps) -> Layout {
  // A large puzzle grows both ways, so that it keeps roughly the shape of a window.
  side = F64(puzzle.entries.size).sqrt().ceil().to_int_clamped(0, 100)
  rows = max(side, min_rows)
  (waves, unlinked) = waves_of(puzzle, steps, rows)
  stuck = stuck_spots(puzzle, steps)
  widest = max(waves.sum(wave => wave.size.ceil_div(rows)), columns_used(stuck))

  var layout = Layout { columns: max(widest, max(side, min_columns)) }
  layout.add_waves(puzzle, waves, rows)
  layout.add_band(:stuck, stuck)
  layout.add_band(:unlinked, in_rows(unlinked, layout.columns))
  layout
}

// Returns each step's entries, and those with no arrows if they'd overfill the first column.
fn waves_of(puzzle: Puzzle, steps: Steps, rows: Int) -> (List<List<Id>>, List<Id>) {
  ids = puzzle.in_order()
  var waves =
    List.filled_by(steps.values().max() else 0, i => ids.filter(id => steps.get(id) == i + 1))
  if waves.size < 2 or waves[0].size <= rows { return (waves, []) }

  unlinked = waves[0].filter(id => puzzle.needs(id).is_empty() and puzzle.needed_by(id).is_empty())
  waves[0].retain(id => not unlinked.has(id))
  (waves, unlinked)
}

// Shares a tall wave among several columns, with the entries that lead further in the last.
fn wrapped(puzzle: Puzzle, wave: [Id], rows: Int) -> List<List<Id>> {
  if wave.size <= rows { return [wave] }
  ordered = wave.sorted_by(id => (puzzle.needed_by(id).size, puzzle.needs(id)))
  ordered.chunks(wave.size.ceil_div(wave.size.ceil_div(rows))).map(column => copy column)
}

fn Layout.add_waves(edit self, puzzle: Puzzle, waves: [List<Id>], max_rows: Int) {
  columns = waves.flat_map(wave => wrapped(puzzle, wave, max_rows))
  rows = columns.map(column => column.size).max() else return
  height = heading_height + rows * row_height
  var left = margin
  for i, wave in waves {
    is_last = i == waves.size - 1
    width = if is_last {
      @width() - margin - left
    } else {
      wave.size.ceil_div(max_rows) * column_width
    }

    @zones.push(Zone { kind: :step(i + 1), count: wave.size, left, top: @height, width, height })
    left += width
  }

  @lay(untangled(puzzle, columns, rows), height)
}

fn Layout.add_band(edit self, kind: ZoneKind, spots: Map<Id, Spot>) {
  lowest = spots.map((_, spot) => spot.top).max() else return
  (width, height) = (@columns * column_width, heading_height + lowest + row_height)
  @zones.push(Zone { kind, count: spots.size, left: margin, top: @height, width, height })
  @lay(spots, height)
}

// Adds a band's slips below everything so far.
fn Layout.lay(edit self, spots: Map<Id, Spot>, height: Int) {
  for id, spot in spots {
    @spots[id] = Spot { ..spot, top: @height + heading_height + spot.top }
  }

  @height += height + margin
}
