import shading { vec2 }
import ./world { World }

test "a sketch has just the sand and channels that the world would" (
  moves: List<(Tool, u8, u8, u8)>,
) {
  var world = World(1), sketch = Sketch(Shore())
  for (tool, kind, x, y) in moves[..min(moves.size, 8)] {
    at = vec2(F32(x) * 1.5, F32(y))
    move: Move = match kind % 6 {
      3 => :hover(at)
      4 => :leave
      5 => :press(at)
      else => :drag(at)
    }

    sketch.follow(tool, move)
    world.follow(tool, move)
  }

  expect sketch.shore == world.bay.shore
}
