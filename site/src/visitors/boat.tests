import ../bay/helpers { tick }

// Where the boat is on each tick.
fn row(edit boat: Boat, shore: Shore, seconds: Int) -> List<Vec2> {
  var track = List<Vec2>()
  for k in 0..seconds * 60 {
    boat.step(shore, F32(k) * tick, tick)
    track.push(boat.hull.at)
  }

  track
}

test "in ten minutes the boat never runs aground, and at the end it's still touring the bay" {
  var boat = Boat()
  shore = Shore()
  track = row(edit boat, shore, 600)
  expect track.all(at => shore.height_at(at) < -5)

  last_minutes = track[480 * 60..]
  expect last_minutes.any(at => at.x < 90) and last_minutes.any(at => at.x > 210)
}

test "a boat slides off a sandbar that's heaped up under it" {
  var boat = Boat(), shore = Shore()
  shore.reshape(:heap, vec2(50, 128), vec2(120, 128))
  _ = row(edit boat, shore, 1)
  expect shore.height_at(boat.hull.at) < -5
}
