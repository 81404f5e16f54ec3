import ../bay/helpers { tick }

test "the ray crosses the bay to a hand in the water, and stays near it" {
  var ray = Ray()
  (shore, lure) = (Shore(), vec2(230, 90))
  for k in 0..40 * 60 {
    ray.step(shore, lure, F32(k) * tick, tick)
    expect shore.height_at(ray.body.at) < -4
    expect k < 20 * 60 or (ray.body.at - lure).length() < 30
  }
}
