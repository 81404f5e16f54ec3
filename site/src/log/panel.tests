import test_tabs { BrowserTab, css, open_tab, role, wait }
import ../play { Opening }
import ../tabs { Later, inlet_said, open_bay, pass_time, point_at }

with test_tabs

fn is_shown(tab: BrowserTab) -> Bool { tab.is_visible(role(:region, "Log")) }

test "the log starts closed, its button and L open and close it, and Escape closes it" {
  tab = open_tab("/")
  expect not is_shown(tab)
  tab.press("escape")
  expect not is_shown(tab)
  for is_wanted in [true, false] {
    tab.press("l")
    expect is_shown(tab) == is_wanted
  }

  for is_wanted in [true, false] {
    tab.click("Log")
    expect is_shown(tab) == is_wanted and tab.attribute("Log", "aria-expanded") == "{is_wanted}"
  }

  tab.key_down("l")
  tab.key_repeat("l")
  tab.key_up("l")
  tab.click("New night")
  expect is_shown(tab)
  tab.press("escape")
  expect not is_shown(tab)
}

test "one Escape closes the log, even while a tooltip shows" {
  tab = open_tab("/")
  tab.press("tab")
  tab.focus("Log")
  tab.press("enter")
  tab.hover("Reveal")
  wait(1s)
  expect is_shown(tab) and tab.is_visible(role(:tooltip))
  tab.press("escape")
  expect not is_shown(tab)
}

test "closing the log from inside gives the focus back to its button" {
  tab = open_tab("/")
  for key in ["enter", "escape", "l"] {
    tab.press_in("Log", "enter")
    tab.press("tab")
    expect tab.is_focused("Close the log")
    tab.press(key)
    expect not is_shown(tab) and tab.is_focused("Log")
  }
}

test "pressing on the log moves no sand, and opening and closing it doesn't break a stroke" {
  set_time_limit(12m)
  tab = open_bay()
  tab.press("3")
  tab.press("l")
  tab.point_at(css("#log"), 200, 15)
  tab.pointer_down()
  for row in [40.0, 180.0] { point_at(tab, 288, row) }
  tab.pointer_up()
  pass_time(tab, 300ms)
  expect inlet_said(tab) == "Inlet 21.5 m"

  point_at(tab, 288, 40)
  tab.focus(css("canvas"))
  tab.set_frame_rate(4)
  for key in ["space", "down"] { tab.key_down(key) }
  for key in ["l", "l", "escape"] {
    tab.press(key)
    pass_time(tab, 1500ms)
  }

  expect inlet_said(tab) == "Inlet closed"
}

test "a drag goes on when the log opens under the pointer" {
  set_time_limit(12m)
  tab = open_bay()
  tab.press("3")
  point_at(tab, 100, 50)
  tab.pointer_down()
  tab.press("l")
  pass_time(tab, 50ms)
  for (x, y) in [(110.0, 50.0), (288.0, 40.0), (288.0, 180.0)] { point_at(tab, x, y) }
  tab.pointer_up()
  pass_time(tab, 300ms)
  expect is_shown(tab) and inlet_said(tab).starts_with("Inlet closed")
}

fn bloom_words(tab: BrowserTab) -> (List<Text>, Bool) {
  (tab.texts(css(".countdown")), tab.has_text(css("header"), "A bloom"))
}

// Checks at every frame that the countdown and the notice change together.
fn expect_to_change(tab: BrowserTab, from: (Str, Bool), to: (Str, Bool)) {
  tab.press("l")
  var seen = List<(List<Text>, Bool)>()
  for _ in 0..70 {
    if not seen.has(bloom_words(tab)) { seen.push(bloom_words(tab)) }
    pass_time(tab, 16ms)
  }

  expect seen == [([from.0], from.1), ([to.0], to.1)]
}

test "the countdown ends as the bloom's notice appears" with Opening = Later { seconds: 117 } {
  set_time_limit(12m)
  expect_to_change(open_bay(), ("Next bloom in 0:01", false), ("Bloom for 0:16 more", true))
}

test "the countdown starts again as the notice goes" with Opening = Later { seconds: 133 } {
  set_time_limit(12m)
  expect_to_change(open_bay(), ("Bloom for 0:01 more", true), ("Next bloom in 1:44", false))
}
