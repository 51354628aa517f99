// Where each slip lies. There's a zone for each step of the solve. Below those is a band for the
// entries that can't be reached, and another for those that have no arrows. Every band uses the
// same columns, so the gutters between them are always free for arrows.
import ./clue { Id }
import ./placing { columns_used, in_rows, stuck_spots, untangled }
import ./puzzle { Puzzle }
import ./reach { Steps }

pub const slip_width = 172
pub const slip_height = 90
pub const gutter = 60

const column_width = slip_width + gutter
pub const row_height = slip_height + 24
const margin = 14
const heading_height = 52
const min_columns = 4
const min_rows = 5

pub data Spot { column: Int, top: Int }

pub fn column_left(column: Int) -> Int { margin + gutter / 2 + column * column_width }

pub fn Spot.left(self) -> Int { column_left(@column) }

pub fn Spot.covers(self, x: Int, y: Int) -> Bool {
  @left() < x < @left() + slip_width and @top < y < @top + slip_height
}

pub type ZoneKind = step(Int) | stuck | without_arrows

// A shaded part of the ground, and how many slips lie on it.
pub data Zone { key kind: ZoneKind, count: Int, left: Int, top: Int, width: Int, height: Int }

pub data Layout {
  columns: Int,
  height: Int = margin,
  spots: Map<Id, Spot> = Map(),
  zones: List<Zone> = [],
}

pub fn Layout.width(self) -> Int { @columns * column_width + 2 * margin }

pub fn Layout.slip_at(self, x: Int, y: Int) -> Id? {
  @spots.keys().first_where(id => @spots[id].covers(x, y))
}

// The entries of each step, and any ways in that are set apart because they have no arrows.
data Waves { steps: List<List<Id>>, without_arrows: List<Id> = [] }

// A way to lay the map out, with at most `rows` slips to a column. It fits a window of 4 by 3
// that's `span` wide, so the less that is, the larger the slips are drawn.
data Plan { rows: Int, columns: Int, span: Int }

pub fn arrange(puzzle: Puzzle, steps: Steps) -> Layout {
  // A large puzzle grows both ways, so that it keeps roughly the shape of a window.
  side = F64(puzzle.entries.size).sqrt().ceil().to_int_clamped(0, 100)
  together = waves_of(puzzle, steps)
  apart = together.separated(puzzle)
  ways_in = together.steps.first()?.size else 0
  stuck = stuck_spots(puzzle, steps)

  fewest = max(side, min_rows)
  most = max(fewest, together.steps.map(wave => Int(wave.size)).max() else 0)
  var plans = List<Plan>()
  for rows in fewest..=most {
    plans.push(plan_for(if ways_in <= rows { together } else { apart }, stuck, rows, side))
  }

  plan = tallest_good_plan(plans)
  waves = if ways_in <= plan.rows { together } else { apart }
  var layout = Layout { columns: plan.columns }
  layout.add_waves(puzzle, waves.steps, plan.rows)
  layout.add_band(:stuck, stuck)
  layout.add_band(:without_arrows, in_rows(waves.without_arrows, layout.columns))
  layout
}

fn waves_of(puzzle: Puzzle, steps: Steps) -> Waves {
  ids = puzzle.in_order()
  count = steps.values().max() else 0
  Waves { steps: List.filled_by(count, i => ids.filter(id => steps.get(id) == i + 1)) }
}

fn Waves.separated(self, puzzle: Puzzle) -> Waves {
  if @steps.size < 2 { return self }
  with_arrows = Set.of(puzzle.arrows().flat_map(arrow => [arrow.from, arrow.to]))
  var apart = Waves { ..self, without_arrows: @steps[0].filter(id => not with_arrows.has(id)) }
  apart.steps[0].retain(id => with_arrows.has(id))
  apart
}

fn plan_for(waves: Waves, stuck: Map<Id, Spot>, rows: Int, side: Int) -> Plan {
  widest = max(waves.steps.sum(wave => wave.size.ceil_div(rows)), columns_used(stuck))
  columns = max(widest, max(side, min_columns))
  bands = [
    (waves.steps.map(wave => column_size(wave, rows)).max() else 0) * row_height,
    stuck.map((_, spot) => spot.top + row_height).max() else 0,
    waves.without_arrows.size.ceil_div(columns) * row_height,
  ]
  height = margin + bands.filter(band => band > 0).sum(band => heading_height + band + margin)
  Plan { rows, columns, span: max(Layout { columns }.width(), height * 4 / 3) }
}

// Arrows crowd together where a step is split, so that has to make the slips over a tenth larger.
fn tallest_good_plan(plans: [Plan]) -> Plan {
  least = plans.map(plan => plan.span).min() else panic("there's always a plan")
  plans.last_where(plan => plan.span <= least + least / 10) else panic("one has the least span")
}

fn column_size(wave: [Id], rows: Int) -> Int { wave.size.ceil_div(wave.size.ceil_div(rows)) }

// Shares a tall wave among several columns, with the entries that lead further in the last.
fn wrapped(puzzle: Puzzle, wave: [Id], rows: Int) -> List<List<Id>> {
  if wave.size <= rows { return [wave] }
  ordered = wave.sorted_by(id => (puzzle.needed_by(id).size, puzzle.needs(id)))
  ordered.chunks(column_size(wave, rows)).map(column => copy column)
}

fn Layout.add_waves(edit self, puzzle: Puzzle, waves: [List<Id>], max_rows: Int) {
  columns = waves.flat_map(wave => wrapped(puzzle, wave, max_rows))
  rows = columns.map(column => column.size).max() else return
  height = heading_height + rows * row_height
  var left = margin
  for i, wave in waves {
    is_last = i == waves.size - 1
    width = if is_last {
      @width() - margin - left
    } else {
      wave.size.ceil_div(max_rows) * column_width
    }

    @zones.push(Zone { kind: :step(i + 1), count: wave.size, left, top: @height, width, height })
    left += width
  }

  @lay(untangled(puzzle, columns, rows), height)
}

fn Layout.add_band(edit self, kind: ZoneKind, spots: Map<Id, Spot>) {
  lowest = spots.map((_, spot) => spot.top).max() else return
  (width, height) = (@columns * column_width, heading_height + lowest + row_height)
  @zones.push(Zone { kind, count: spots.size, left: margin, top: @height, width, height })
  @lay(spots, height)
}

// Adds a band's slips below everything so far.
fn Layout.lay(edit self, spots: Map<Id, Spot>, height: Int) {
  for id, spot in spots {
    @spots[id] = Spot { ..spot, top: @height + heading_height + spot.top }
  }

  @height += height + margin
}
