// These look in the picture for each of the bay's visitors, where it is at dusk.
import test_tabs
import ./tabs { color_at, look, open_bay, pass_time }

with test_tabs

test "the boat has a brown hull and a bright lantern, and its oars light the water" {
  set_time_limit(12m)
  tab = open_bay()
  (seat, lantern) = (color_at(tab, 63.5, 128), color_at(tab, 77, 128))
  expect seat.red > 50 and seat.red > seat.blue
  expect lantern.red > 240

  pass_time(tab, 400ms)
  look(tab)
  expect color_at(tab, 68, 114).blue > 130 and color_at(tab, 68, 141).blue > 130
}

test "a fish and the ray show paler than the water beside them" {
  set_time_limit(12m)
  tab = open_bay()
  expect color_at(tab, 149, 58).red > color_at(tab, 150, 110).red + 12
  expect color_at(tab, 130, 150).red > color_at(tab, 130, 130).red + 12
}
