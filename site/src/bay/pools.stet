// Whether sand divides the water in a small patch of the chart.
import ../rules/chart
import ./shore { Shore }

// Water may stray this many cells from a patch, which takes it round the tip of a sandbar.
const detour = 3

// Its measures are in cells.
pub data Patch { left: Int, top: Int, width: Int, height: Int }

// Whether water can get from each of its wet cells to all of the others.
pub fn Patch.is_one_pool(self, shore: Shore) -> Bool {
  var unreached = 0, start = (@left, @top)
  for row in @top..@top + @height {
    for column in @left..@left + @width {
      if is_wet(shore, column, row) { (unreached, start) = (unreached + 1, (column, row)) }
    }
  }

  if unreached == @width * @height { return true }

  around = @widened(detour)
  var is_reached = List.filled(around.width * around.height, false)
  var waiting: List<(Int, Int)> = [start]
  while unreached > 0 and waiting.pop() is some((column, row)) {
    if not (around.has(column, row) and is_wet(shore, column, row)) { continue }
    k = (row - around.top) * around.width + column - around.left
    if replace(edit is_reached[k], true) { continue }
    unreached -= Int(@has(column, row))
    waiting.extend([(column - 1, row), (column + 1, row), (column, row - 1), (column, row + 1)])
  }

  unreached == 0
}

fn Patch.widened(self, cells: Int) -> Patch {
  Patch {
    left: @left - cells,
    top: @top - cells,
    width: @width + 2 * cells,
    height: @height + 2 * cells,
  }
}

fn Patch.has(self, column: Int, row: Int) -> Bool {
  0 <= column - @left < @width and 0 <= row - @top < @height
}

fn is_wet(shore: Shore, column: Int, row: Int) -> Bool {
  shore.cells[chart.index_of(column, row)].height < 0
}
