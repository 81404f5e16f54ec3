// These run the page's own 400,000 plankton from dusk.
import test_tabs { BrowserTab, css }
import ../tabs { draw_wall, legend, open_bay, pass_time }

with test_tabs

const first_readings = ["100.0% at 0:00", "100.8% at 0:05", "102.1% at 0:10", "103.0% at 0:15"]

test "the log reads while it's closed, and compares tonight with the night before" {
  set_time_limit(60m)
  tab = open_bay()
  pass_time(tab, 16s)
  tab.press("l")
  expect legend(tab) == ["Tonight (inlet 21.5 m): 103.0% at 0:15", "Untouched: about 103% at 0:15"]
  expect tab.is_visible("Next bloom in 1:42")

  tab.click("New night")
  pass_time(tab, 500ms)
  expect legend(tab)[..2]
    == ["Tonight (inlet 21.5 m): 100.0% at 0:00", "Night 1 (inlet 21.5 m): 100.0% at 0:00"]
  draw_wall(tab, 288)
  for shown in first_readings[1..] + [first_readings[3]] {
    pass_time(tab, 5s)
    expect legend(tab)[1] == "Night 1 (inlet 21.5 m): {shown}"
    if shown.ends_with("0:10") {
      expect legend(tab)[0] == "Tonight (inlet closed): 100.0% at 0:10"
    }
  }

  expect legend(tab)[0] == "Tonight (inlet closed): 100.0% at 0:20"
  expect tab.name_of(css(".mark")) == "Inlet closed at 0:05"
}

test "the readings are the same with the log open from dusk, at four frames a second" {
  set_time_limit(48m)
  tab = open_bay()
  tab.press("l")
  tab.set_frame_rate(4)
  for shown in first_readings {
    // A frame is three ticks at the most, so the night's clock runs at a fifth of the page's.
    pass_time(tab, if shown == first_readings[0] { 1s } else { 25s })
    expect legend(tab)[0] == "Tonight (inlet 21.5 m): {shown}"
  }
}
