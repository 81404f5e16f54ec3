// Measures the inlet, for the viewer to see. Its width is the least water that someone would have
// to wade through to walk down the coast from north to south, so sandbars can be at any angle. It's
// closed if watertight sand cuts most of the bay's water off from the sea, wherever that runs.
import shading { Vec2 }
import ../rules/chart
import ../rules/reach
import ./shapes { center_of }
import ./shore { Shore }

// The walker goes this many cells at a time, and keeps between these columns.
const stride = 2
const first_column = chart.inlet_column - 64
const last_column = chart.inlet_column + 36

// Water gets over ground that's lower than this, and the walker's stride can miss a crack. So a
// walk only shows that the inlet is closed if every cell on the way is this high.
const watertight_height: F32 = 1

// Any cracks count as this many cells in all, which is less than a stride.
const crack_width: F32 = 1

pub data Gap { from: Vec2, to: Vec2 }

fn Gap.width(self) -> F32 { (@to - @from).length() }

// `width` is in cells, and adds up all of the gaps. A closed inlet has none. `mouth_width` is the
// same, except that it takes no notice of sand that's too far in for the walker. `share_reached` is
// how much of the water west of the census line the sea can get to.
pub data Inlet { width: F32 = 0, widest_gap: Gap? = none, mouth_width: F32, share_reached: F64 }

pub fn Inlet.is_closed(self) -> Bool { @width == 0 }

pub fn Inlet.size_in_words(self) -> Text {
  if @is_closed() { "closed" } else { "{(F64(@width) / F64(chart.cells_per_meter)).to_fixed(1)} m" }
}

data Crossing { width: F32 = 0, widest_gap: Gap? = none }

// `bank` is where the walker last stood on land.
data Walk { column: Int, row: Int, bank: Vec2, waded: Crossing = Crossing {} }

fn is_drier(a: Walk, b: Walk) -> Bool { a.waded.width < b.waded.width }

pub fn Inlet.of(shore: Shore) -> Inlet {
  var mouth = driest_crossing(shore)
  if mouth.width == 0 { mouth = driest_crossing(shore, minds_cracks: true) }
  closed = Inlet { mouth_width: mouth.width, share_reached: share_reached_by_the_sea(shore) }
  if closed.share_reached < 0.5 { return closed }
  Inlet { ..closed, width: mouth.width, widest_gap: mouth.widest_gap }
}

fn share_reached_by_the_sea(shore: Shore) -> F64 {
  is_reached = reach.from_the_sea(shore.cells.map(ground => ground.height >= watertight_height))
  var water = 0, reached = 0
  for k, ground in shore.cells {
    if ground.height >= 0 or k % chart.columns >= chart.inlet_column { continue }
    water += 1
    reached += Int(is_reached[k])
  }

  F64(reached) / F64(max(water, 1))
}

// This is Dijkstra's search.
fn driest_crossing(shore: Shore, minds_cracks: Bool = false) -> Crossing {
  var walks = Heap<Walk>(), is_reached = List.filled(chart.cell_count, false)
  walks.push(Walk { column: first_column, row: 0, bank: center_of(first_column, 0) }, is_drier)
  loop {
    walk = walks.pop(is_drier) else panic("a walker who can wade always gets there")
    if walk.row + stride >= chart.rows { return walk.waded }
    if replace(edit is_reached[chart.index_of(walk.column, walk.row)], true) { continue }

    (west, east) = (max(walk.column - stride, first_column), min(walk.column + stride, last_column))
    for row in max(walk.row - stride, 0)..=walk.row + stride by stride {
      for column in west..=east by stride {
        if is_reached[chart.index_of(column, row)] { continue }
        walks.push(walk.on_to(column, row, shore, minds_cracks), is_drier)
      }
    }
  }
}

fn Walk.on_to(self, column: Int, row: Int, shore: Shore, minds_cracks: Bool) -> Walk {
  (from, to) = (center_of(@column, @row), center_of(column, row))
  var next = Walk { ..self, column, row }
  if shore.height_at(to) < 0 {
    next.waded.width += (to - from).length()
    return next
  }

  gap = Gap { from: @bank, to }
  widest = @waded.widest_gap?.width() else 0
  if shore.height_at(from) < 0 and gap.width() > widest { next.waded.widest_gap = gap }
  if minds_cracks and @waded.width == 0 and not is_watertight(shore, gap) {
    next.waded = Crossing { width: crack_width, widest_gap: gap }
  }

  next.bank = to
  next
}

fn is_watertight(shore: Shore, step: Gap) -> Bool {
  min(shore.height_at((step.from + step.to) / 2), shore.height_at(step.to)) >= watertight_height
}
