// How hard the water is being pulled out of shape, which is all that a plankter can feel of it.
import ./chart { Spot }

// Speeds are whole numbers, and this many make one cell a second.
pub const speed_scale = 16
pub const top_speed = 4000

pub type Speed = i32 where -top_speed <= it <= top_speed
pub data Flow { east: Speed, south: Speed }

// The flows in the four cells around a place.
pub data Neighbors { west: Flow, east: Flow, north: Flow, south: Flow }

// This is the square of the rate of strain, so it's the same whichever way the water slides.
pub fn Neighbors.shear(self) -> i32 {
  // Water that moves all together has no shear, however fast it goes.
  claim if @west == @east and @north == @south { result == 0 }

  // Two streams that move differently always have some between them.
  claim if (@west == @east) != (@north == @south) { result > 0 }

  widening = @east.east - @west.east
  lengthening = @south.south - @north.south
  sliding = (@south.east - @north.east) + (@east.south - @west.south)
  2 * widening * widening + 2 * lengthening * lengthening + sliding * sliding
}

// Past an edge of the chart, the water is taken to move as it does at the edge.
spec fn flow_in(flows: [Flow], column: Int, row: Int) -> Flow {
  require flows.size == chart.cell_count

  flows[min(max(row, 0), chart.rows - 1) * chart.columns + min(max(column, 0), chart.columns - 1)]
}

// `flows` has an item for each cell of the chart.
pub fn at(flows: [Flow], spot: Spot) -> i32 {
  require flows.size == chart.cell_count

  // Only the cells on a spot's four sides count, so calm water is dark however wild the rest is.
  spec x = spot.x / chart.grains_per_cell
  spec y = spot.y / chart.grains_per_cell
  spec is_alike_across = flow_in(flows, x - 1, y) == flow_in(flows, x + 1, y)
  spec is_alike_down = flow_in(flows, x, y - 1) == flow_in(flows, x, y + 1)
  claim if is_alike_across and is_alike_down { result == 0 }
  claim if is_alike_across != is_alike_down { result > 0 }

  (column, row) = (spot.column(), spot.row())
  neighbors = Neighbors {
    west: flows[chart.index_of(column - 1, row)],
    east: flows[chart.index_of(column + 1, row)],
    north: flows[chart.index_of(column, row - 1)],
    south: flows[chart.index_of(column, row + 1)],
  }

  neighbors.shear()
}
