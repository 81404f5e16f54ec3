// Water can't be squeezed. This finds the pressure that stops it piling up in any cell, which is
// what turns a push into a pair of eddies.
import graphics { Grid }
import shading { Vec2, Vec4, vec2, vec4 }
import ../rules/chart { columns, rows }

// A few rounds are enough, since each tick starts from the last one's answer, and each round
// overshoots on purpose to spread a change faster.
const rounds = 12
const overshoot: F32 = 1.7

// A little give stops the pressure growing without limit in a pond that has no way out.
const give: F32 = 0.00001

// A cell's pressure should be its neighbors' times `weights`, plus `bias`.
data Balance { weights: Vec4 = Vec4.zero(), bias: F32 = 0 }

pub type Pressure { balances: Grid<Balance>, latest: Grid<F32>, earlier: Grid<F32> }

pub fn Pressure.new() -> Pressure {
  level = Grid.filled(columns, rows, F32(0))
  Pressure { balances: Grid.filled(columns, rows, Balance {}), latest: level, earlier: level }
}

// `gaps` says how open each cell's west and north sides are. `excess` is how fast a cell is gaining
// water that it has no room for.
pub inline fn Pressure.solve(edit self, gaps: Grid<Vec2>, excess: pure fn(Int, Int) -> F32) {
  @balances.update((x, y, edit balance) => {
    sides = vec4(gaps.at(x, y).x, gaps.at(x + 1, y).x, gaps.at(x, y).y, gaps.at(x, y + 1).y)
    total = sides.x + sides.y + sides.z + sides.w

    // There's no pressure on dry land, or at the edge of the chart, where the sea runs on.
    is_free = total == 0 or x == columns - 1 or y == 0 or y == rows - 1
    share = if is_free { 0 } else { 1 / (total + give) }
    balance = Balance { weights: sides * share, bias: excess(x, y) * share }
  })

  for round in 0..rounds {
    @relax(if round == 0 { 1 } else { overshoot })
  }
}

fn Pressure.relax(edit self, boldness: F32) {
  @earlier.update((x, y, edit pressure) => {
    balance = @balances.at(x, y)
    around =
      vec4(@latest.at(x - 1, y), @latest.at(x + 1, y), @latest.at(x, y - 1), @latest.at(x, y + 1))
    pressure += (around.dot(balance.weights) + balance.bias - pressure) * boldness
  })

  swap(edit @latest, edit @earlier)
}

// The speed that the pressure adds through a cell's west and north sides.
pub inline fn Pressure.push(self, x: Int, y: Int) -> Vec2 {
  vec2(@latest.at(x - 1, y), @latest.at(x, y - 1)) - @latest.at(x, y)
}
