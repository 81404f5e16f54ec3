// The cells that the world is divided into. Columns run from west to east, and rows from north to
// south.

pub const columns = 384
pub const rows = 216
pub const cell_count = columns * rows
pub const cells_per_meter = 4

// The bay is everything west of this column, and the open sea is the rest.
pub const inlet_column = 288

// A plankter's place is kept in whole numbers of grains, which are this much finer than a cell.
pub const grains_per_cell = 4096

pub type Easting = i32 where 0 <= it < columns * grains_per_cell
pub type Southing = i32 where 0 <= it < rows * grains_per_cell
pub data Spot { x: Easting, y: Southing }

// Plankton that drift off the chart wait in its last corner until the sea brings them round again.
pub const far_away = Spot { x: columns * grains_per_cell - 1, y: rows * grains_per_cell - 1 }

pub fn Spot.column(self) -> Int { @x / grains_per_cell }
pub fn Spot.row(self) -> Int { @y / grains_per_cell }

pub fn Spot.is_in_bay(self) -> Bool {
  claim result == (@x < inlet_column * grains_per_cell)

  @column() < inlet_column
}

// Where a cell comes in a list of them all. Past an edge, it's the nearest cell inside.
pub inline fn index_of(column: Int, row: Int) -> Int {
  row.clamp(0, rows - 1) * columns + column.clamp(0, columns - 1)
}
