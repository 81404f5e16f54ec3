// These send a ripple through the real bay. Lengths are in cells, and four make a meter.
import shading { vec2 }
import ../rules/chart { far_away }
import ../rules/light { Phase }
import ./bay { Bay }
import ./helpers { shore_with_bar }
import ./shore { Shore }
import ./swarm { place_of }

const middle = vec2(130, 108)

fn drift(edit bay: Bay, ticks: Int) {
  for _ in 0..ticks { bay.tick([]) }
}

// The phases of the plankton that are this far from the middle.
fn phases_between(bay: Bay, nearest: F32, farthest: F32) -> List<Phase> {
  var phases = List<Phase>()
  for k, spot in bay.swarm.spots.items() {
    if spot != far_away and nearest <= (place_of(spot) - middle).length() < farthest {
      phases.push(bay.swarm.plankton.items()[k].light.phase)
    }
  }

  phases
}

fn are_all(phases: [Phase], wanted: Phase) -> Bool {
  phases.size > 100 and phases.all(phase => phase == wanted)
}

test "a ripple lights calm water at 15 m a second in every direction, and a sandbar doesn't stop it" {
  set_time_limit(2m)
  var bay = Bay(each(Shore(), shore_with_bar([vec2(160, 12), vec2(160, 204)])), 20_000)
  bay.send_ripple(middle)
  for meters in [F32(7.5), 15, 22.5] {
    drift(edit bay, 30)
    expect are_all(phases_between(bay, 0, (meters - 1.5) * 4), :flashing)
    expect are_all(phases_between(bay, (meters + 0.5) * 4, 130), :ready)
  }
}

test "a ripple dies out at 30 m" {
  set_time_limit(2m)
  var bay = Bay(Shore(), 20_000)
  bay.send_ripple(middle)
  drift(edit bay, 180)
  expect bay.ripples.all.is_empty()
  expect are_all(phases_between(bay, 0, 28 * 4), :flashing)
  expect phases_between(bay, 29 * 4, 29.5 * 4).has(:flashing)
  expect are_all(phases_between(bay, 30.5 * 4, 33 * 4), :ready)
}

test "a ripple leaves the sand, the currents and the plankton where they would have been" {
  set_time_limit(2m)
  var knocked = Bay(Shore(), 4000), quiet = Bay(Shore(), 4000)

  // This one crosses the inlet.
  knocked.send_ripple(vec2(260, 108))
  drift(edit knocked, 125)
  drift(edit quiet, 125)
  expect knocked.swarm.plankton.items() != quiet.swarm.plankton.items()
  expect knocked.shore == quiet.shore
  expect knocked.water.currents.cells.items() == quiet.water.currents.cells.items()
  expect knocked.water.flows.cells.items() == quiet.water.flows.cells.items()
  expect knocked.swarm.spots.items() == quiet.swarm.spots.items()
}

test "ripples that follow closely or together don't cancel, and none cuts a rest short" {
  set_time_limit(3m)
  (count, ticks_apart) = each([(2, 4), (40, 0), (40, 1)])
  var bay = Bay(Shore(), 4000)
  for _ in 0..count {
    bay.send_ripple(middle)
    drift(edit bay, ticks_apart)
  }

  drift(edit bay, 60 - count * ticks_apart)
  expect bay.ripples.all.size == count and are_all(phases_between(bay, 0, 50), :flashing)

  drift(edit bay, 200)
  bay.send_ripple(middle)
  drift(edit bay, 50)
  expect are_all(phases_between(bay, 0, 40), :resting)
}
