import shading { vec2 }
import ./bay/swarm { place_of }
import ./rules/light { Phase }

// The world after this tool has been held down among the fish for a second.
fn world_touched_by(tool: Tool) -> World {
  var world = World(1)
  world.hold(tool)
  world.point(vec2(125, 60), true)
  for _ in 0..60 { world.move_visitors() }
  world
}

test "a hand scares the fish and turns the ray toward it, and a spade does neither" {
  (stirred, dug) = (world_touched_by(:fingers), world_touched_by(:spade))
  expect stirred.school.any(mullet => mullet.fright > 0) and stirred.ray.body.heading.x < 0
  expect dug.school.all(mullet => mullet.fright == 0) and dug.ray.body.heading.x > 0
}

// Where the plankton in this phase are, of those inside the pair of eddies that the stroke leaves.
fn inside_the_eddies(world: World, phase: Phase) -> List<Vec2> {
  var places = List<Vec2>()
  for k, one in world.bay.swarm.plankton.items() {
    at = place_of(world.bay.swarm.spots.items()[k])
    if one.light.phase == phase and (at - vec2(243, 103)).length() < 11 { places.push(at) }
  }

  places
}

test "an oar's eddies go dark, and wind fresh water in between them as a thin filament" {
  set_time_limit(5m)
  var world = World(400_000)
  world.hold(:oar)
  for tick in 0..48 {
    world.point(vec2(180 + F32(tick / 6) * 5.6, 100), true)
    world.tick()
  }

  // After this long, whatever the oar itself lit has gone out.
  world.stop_pointing()
  for _ in 0..240 { world.tick() }
  (spent, lit) = (inside_the_eddies(world, :resting), inside_the_eddies(world, :flashing))
  filament = lit.filter(at => 105 <= at.y < 110)
  expect spent.size > 20 * lit.size

  // A bold few have been there all along, and never flashed.
  expect spent.size > 5 * inside_the_eddies(world, :ready).size

  // This strip is a quarter of the eddies, but has most of their light, all along its length.
  expect filament.size > 30 and filament.size > lit.size * 2 / 3
  expect every x in [236, 240, 244, 248] { filament.any(at => F32(x) <= at.x < F32(x) + 4) }
}

test "a night that begins from a shore is the same as one where it's drawn in an instant at dusk" {
  var drawn = World(4000)
  strokes: List<(Tool, Vec2, Vec2)> = [
    (:sand, vec2(288, 40), vec2(288, 180)),
    (:spade, vec2(250, 50), vec2(310, 100)),
    (:sand, vec2(120, 100), vec2(200, 100)),
  ]

  for (tool, from, to) in strokes {
    drawn.hold(tool)
    for at in [from, to] { drawn.point(at, true) }
    drawn.stop_pointing()
  }

  var begun = World(4000, shore: drawn.bay.shore)
  expect begun.bay.shore == drawn.bay.shore and begun.bay.inlet == drawn.bay.inlet
  expect begun.bay.swarm.spots.items() == World(4000).bay.swarm.spots.items()
  for _ in 0..60 {
    drawn.tick()
    begun.tick()
  }

  expect begun.bay.swarm.spots.items() == drawn.bay.swarm.spots.items()
  expect begun.bay.swarm.plankton.items() == drawn.bay.swarm.plankton.items()
}
