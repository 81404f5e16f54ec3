import shading { vec2 }
import ./bay/swarm { place_of }
import ./controls { Act, Controls }
import ./rules/light { Phase }

// The world after this tool has been held down among the fish for a second.
fn world_touched_by(tool: Tool) -> World {
  var world = World(1)
  world.hold(tool)
  world.point(vec2(125, 60), true)
  for _ in 0..60 { world.move_visitors() }
  world
}

test "a hand scares the fish and turns the ray toward it, and a spade does neither" {
  (stirred, dug) = (world_touched_by(:fingers), world_touched_by(:spade))
  expect stirred.school.any(mullet => mullet.fright > 0) and stirred.ray.body.heading.x < 0
  expect dug.school.all(mullet => mullet.fright == 0) and dug.ray.body.heading.x > 0
}

// Where the plankton in this phase are, of those inside the pair of eddies that the stroke leaves.
fn inside_the_eddies(world: World, phase: Phase) -> List<Vec2> {
  var places = List<Vec2>()
  for k, one in world.bay.swarm.plankton.items() {
    at = place_of(world.bay.swarm.spots.items()[k])
    if one.light.phase == phase and (at - vec2(243, 103)).length() < 11 { places.push(at) }
  }

  places
}

test "an oar's eddies go dark, and wind fresh water in between them as a thin filament" {
  set_time_limit(5m)
  var world = World(400_000)
  world.hold(:oar)
  for tick in 0..48 {
    world.point(vec2(180 + F32(tick / 6) * 5.6, 100), true)
    world.tick()
  }

  // After this long, whatever the oar itself lit has gone out.
  world.stop_pointing()
  for _ in 0..240 { world.tick() }
  (spent, lit) = (inside_the_eddies(world, :resting), inside_the_eddies(world, :flashing))
  filament = lit.filter(at => 105 <= at.y < 110)
  expect spent.size > 20 * lit.size

  // A bold few have been there all along, and never flashed.
  expect spent.size > 5 * inside_the_eddies(world, :ready).size

  // This strip is a quarter of the eddies, but has most of their light, all along its length.
  expect filament.size > 30 and filament.size > lit.size * 2 / 3
  expect every x in [236, 240, 244, 248] { filament.any(at => F32(x) <= at.x < F32(x) + 4) }
}

test "a night that begins from a shore is the same as one where it's drawn in an instant at dusk" {
  var drawn = World(4000)
  strokes: List<(Tool, Vec2, Vec2)> = [
    (:sand, vec2(288, 40), vec2(288, 180)),
    (:spade, vec2(250, 50), vec2(310, 100)),
    (:sand, vec2(120, 100), vec2(200, 100)),
  ]

  for (tool, from, to) in strokes {
    drawn.hold(tool)
    for at in [from, to] { drawn.point(at, true) }
    drawn.stop_pointing()
  }

  var begun = World(4000, shore: drawn.bay.shore)
  expect begun.bay.shore == drawn.bay.shore and begun.bay.inlet == drawn.bay.inlet
  expect begun.bay.swarm.spots.items() == World(4000).bay.swarm.spots.items()
  for _ in 0..60 {
    drawn.tick()
    begun.tick()
  }

  expect begun.bay.swarm.spots.items() == drawn.bay.swarm.spots.items()
  expect begun.bay.swarm.plankton.items() == drawn.bay.swarm.plankton.items()
}

// Where the boat's middle is at 0:01.
const boat_middle: Vec2 = vec2(20.4, 31.9) * 4

fn tap(meters_away: F32) -> List<Act> {
  at = boat_middle + vec2(0.6, -0.8) * (meters_away * 4)
  [:pointer_down(1, at), :pointer_up(1, at)]
}

fn world_after(tool: Tool, acts: [Act]) -> World {
  var world = World(1), controls = Controls()
  for _ in 0..60 { world.move_visitors() }
  for act in acts {
    if controls.follow(act) is some(move) { world.follow(tool, move) }
  }

  world
}

test "each press of Hand or Oar within 3 m of the boat's middle sends one ripple from there" {
  drag_across: List<Act> = [
    :pointer_down(1, boat_middle - vec2(24, 0)),
    :pointer_move(1, boat_middle),
    :pointer_up(1, boat_middle + vec2(8, 0)),
  ]

  hold: List<Act> = [:pointer_down(1, boat_middle), :pointer_move(1, boat_middle + vec2(1, 0))]
  space: List<Act> = [:pointer_move(1, boat_middle), :key_down(:space), :key_down(:left)]
  cases: List<(List<Act>, Int)> = [
    (tap(0), 1),
    (tap(2.5), 1),
    (tap(3.5), 0),
    (tap(0) + tap(1), 2),
    (drag_across, 0),
    (hold, 1),
    (space, 1),
  ]

  (acts, knocks) = each(cases)
  tool = each(Tool.all)
  world = world_after(tool, acts)
  expect world.bay.ripples.all.size == if tool is :fingers | :oar { knocks } else { 0 }
  expect world.bay.ripples.all.all(ripple => (ripple.center - boat_middle).length() < 0.5)
}

test "a press that knocks still splashes and stirs" {
  tool = each(Tool.fingers, Tool.oar)
  on_the_boat = world_after(tool, tap(0)[..1])
  expect on_the_boat.hand.is_in_water()
  expect on_the_boat.stirrers().size == world_after(tool, tap(6)[..1]).stirrers().size
  expect on_the_boat.stirrers().size > world_after(tool, []).stirrers().size + 5
}
