// What the tide knows of the ground under one of its plots.
import shading { saturate }
import ../rules/chart
import ./shore { Shore, deepest }

// The tide changes gently from place to place, so it's worked out on plots of several cells.
pub const plot_size = 6
const cells_per_plot = plot_size * plot_size

// `wetness` is the share of the plot that's under water, and `openness` is how freely water crosses
// it. It opens to the east or the south if its water touches the next plot's.
pub data Seabed {
  wetness: F32 = 0,
  openness: F32 = 0,
  opens_east: Bool = false,
  opens_south: Bool = false,
}

// `left` and `top` are the plot's first column and row. A plot has only one level, so one that's
// divided by a thin wall counts as dry, or the tide would go through the wall.
pub fn Seabed.of(shore: Shore, left: Int, top: Int) -> Seabed {
  var bed = Seabed {}, wet_count = 0, a_wet_cell = (left, top)
  (right, bottom, share) = (left + plot_size - 1, top + plot_size - 1, 1 / F32(cells_per_plot))
  for row in top..=bottom {
    for column in left..=right {
      if not is_wet(shore, column, row) { continue }
      depth = saturate(-shore.cells[chart.index_of(column, row)].height / deepest)
      bed.wetness += share
      bed.openness += share * depth * depth
      if column == right and is_wet(shore, column + 1, row) { bed.opens_east = true }
      if row == bottom and is_wet(shore, column, row + 1) { bed.opens_south = true }
      (wet_count, a_wet_cell) = (wet_count + 1, (column, row))
    }
  }

  is_divided =
    0 < wet_count < cells_per_plot and pool_size(shore, left, top, a_wet_cell) < wet_count
  if is_divided { Seabed {} } else { bed }
}

fn is_wet(shore: Shore, column: Int, row: Int) -> Bool {
  column < chart.columns
    and row < chart.rows
    and shore.cells[chart.index_of(column, row)].height < 0
}

// How many cells water can reach from `start`, without leaving the plot.
fn pool_size(shore: Shore, left: Int, top: Int, start: (Int, Int)) -> Int {
  var is_reached = [false; cells_per_plot], waiting: List<(Int, Int)> = [start]
  while waiting.pop() is some((column, row)) {
    (x, y) = (column - left, row - top)
    if not (0 <= x < plot_size and 0 <= y < plot_size and is_wet(shore, column, row)) { continue }
    if replace(edit is_reached[y * plot_size + x], true) { continue }
    waiting.extend([(column - 1, row), (column + 1, row), (column, row - 1), (column, row + 1)])
  }

  is_reached.count(reached => reached)
}
