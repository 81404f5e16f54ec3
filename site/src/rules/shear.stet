// How hard the water is being pulled out of shape, which is all that a plankter can feel of it.
import ./chart { Spot }

// Speeds are whole numbers, and this many make one cell a second.
pub const speed_scale = 16
pub const top_speed = 4000

pub type Speed = i32 where -top_speed <= it <= top_speed
pub data Flow { east: Speed, south: Speed }

// The flows in the four cells around a place.
pub data Neighbors { west: Flow, east: Flow, north: Flow, south: Flow }

// This is the square of the rate of strain, so it's the same whichever way the water slides.
pub fn Neighbors.shear(self) -> i32 {
  // Water that moves all together has no shear, however fast it goes.
  claim if @west == @east and @north == @south { result == 0 }

  // Two streams that move differently always have some between them.
  claim if (@west == @east) != (@north == @south) { result > 0 }

  widening = @east.east - @west.east
  lengthening = @south.south - @north.south
  sliding = (@south.east - @north.east) + (@east.south - @west.south)
  2 * widening * widening + 2 * lengthening * lengthening + sliding * sliding
}

// `flows` has an item for each cell of the chart.
pub fn at(flows: [Flow], spot: Spot) -> i32 {
  require flows.size == chart.cell_count

  (column, row) = (spot.column(), spot.row())
  neighbors = Neighbors {
    west: flows[chart.index_of(column - 1, row)],
    east: flows[chart.index_of(column + 1, row)],
    north: flows[chart.index_of(column, row - 1)],
    south: flows[chart.index_of(column, row + 1)],
  }

  neighbors.shear()
}
