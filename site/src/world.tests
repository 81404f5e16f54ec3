import shading { vec2 }

// The world after this tool has been held down among the fish for a second.
fn world_touched_by(tool: Tool) -> World {
  var world = World(1)
  world.hold(tool)
  world.point(vec2(125, 60), true)
  for _ in 0..60 { world.move_visitors() }
  world
}

test "a hand scares the fish and turns the ray toward it, and a spade does neither" {
  (stirred, dug) = (world_touched_by(:fingers), world_touched_by(:spade))
  expect stirred.school.any(mullet => mullet.fright > 0) and stirred.ray.body.heading.x < 0
  expect dug.school.all(mullet => mullet.fright == 0) and dug.ray.body.heading.x > 0
}
