// How far the sea reaches over the chart.
import ./chart { cell_count, columns, rows }

type Cell = Int where 0 <= it < cell_count

// The middle of the chart's east edge, where no sand can go.
const open_sea: Cell = rows / 2 * columns + columns - 1

// Water goes from a cell to those that share a side with it.
spec fn are_beside(a: Int, b: Int) -> Bool {
  (a - b).abs() == columns or ((a - b).abs() == 1 and max(a, b) % columns != 0)
}

// Whether there's no way out of these cells but through a barrier.
spec fn is_sealed(is_inside: [Bool], is_barrier: [Bool]) -> Bool {
  is_inside.size == cell_count and every a in 0..cell_count {
    every b in 0..cell_count {
      if is_inside[a] and are_beside(a, b) { is_inside[b] or is_barrier[b] }
    }
  }
}

// Which cells the sea can get to, if it can't enter the barriers.
pub fn from_the_sea(is_barrier: [Bool]) -> List<Bool> {
  require is_barrier.size == cell_count

  // Water can't get past the edge of what's reached.
  claim result[open_sea] and is_sealed(result, is_barrier)

  // Nothing is reached beyond any barrier that holds the sea in, wherever that runs.
  claim every other: List<Bool> {
    if is_sealed(other, is_barrier) and other[open_sea] {
      every k in 0..cell_count {
        if result[k] { other[k] }
      }
    }
  }

  var is_reached = List.filled(cell_count, false), waiting: List<Cell> = [open_sea]
  is_reached[open_sea] = true
  while waiting.pop() is some(cell) {
    invariant every a in 0..cell_count {
      every b in 0..cell_count {
        if is_reached[a] and are_beside(a, b) { is_reached[b] or is_barrier[b] or waiting.has(a) }
      }
    }

    column = cell % columns
    if column > 0 { flood(cell - 1, is_barrier, edit is_reached, edit waiting) }
    if column < columns - 1 { flood(cell + 1, is_barrier, edit is_reached, edit waiting) }
    if cell >= columns {
      flood(cell - columns, is_barrier, edit is_reached, edit waiting)
    }

    if cell < cell_count - columns {
      flood(cell + columns, is_barrier, edit is_reached, edit waiting)
    }
  }

  is_reached
}

fn flood(cell: Cell, is_barrier: [Bool], edit is_reached: [Bool], edit waiting: List<Cell>) {
  if is_barrier[cell] or is_reached[cell] { return }
  is_reached[cell] = true
  waiting.push(cell)
}
