// On a slow machine, or while the shaders compile, a viewer can do several things between two
// frames. No frame comes in these tests until time is passed.
import test_tabs { BrowserTab, css }
import ./tabs { open_bay, pass_time, point_at }

with test_tabs

fn stroke_across_the_mouth(tab: BrowserTab) {
  point_at(tab, 288, 40)
  tab.pointer_down()
  point_at(tab, 288, 180)
  tab.pointer_up()
}

fn is_inlet_closed(tab: BrowserTab) -> Bool {
  pass_time(tab, 300ms)
  [reading] = tab.texts(css(".tides p")) else panic("there's one reading")
  expect reading is "Tide rising · Inlet closed" | "Tide rising · Inlet 21.5 m"
  reading.ends_with("closed")
}

test "a stir doesn't turn into a sandbar if Sand is chosen just after it" {
  set_time_limit(12m)
  tab = open_bay()
  stroke_across_the_mouth(tab)
  tab.click("Sand")
  expect not is_inlet_closed(tab)
}

test "a sandbar that's drawn just before a new night isn't in it" {
  set_time_limit(12m)
  tab = open_bay()
  tab.click("Sand")
  stroke_across_the_mouth(tab)
  tab.click("New night")
  expect not is_inlet_closed(tab)
}
