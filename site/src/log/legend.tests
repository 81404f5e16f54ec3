// Trying a shore again. Each night here begins at 0:09, so a second more is enough to keep it.
import test_tabs { BrowserTab, css }
import ../play { Opening }
import ../tabs {
  Later, drag_along, draw_sandbar, draw_wall, inlet_said, legend, open_bay, pass_time, point_at,
}

with test_tabs
with Opening = Later { seconds: 9 }

fn open_log() -> BrowserTab {
  tab = open_bay()
  tab.press("l")
  tab
}

fn names(tab: BrowserTab) -> List<Text> {
  legend(tab).map(line => line.cut(':').0.cut_text(" (").0)
}

fn button_of(tab: BrowserTab, name: Str) -> Text {
  k = names(tab).find(name) else panic("{name} isn't listed")
  css(".legend li:nth-of-type({k + 1}) button", text: "Start from this shore")
}

fn start_from(tab: BrowserTab, name: Str) {
  tab.click(button_of(tab, name))
  pass_time(tab, 100ms)
}

fn pass_ten_seconds_mark(tab: BrowserTab) { pass_time(tab, 1100ms) }

fn end_a_kept_night(tab: BrowserTab) {
  pass_ten_seconds_mark(tab)
  tab.click("New night")
  pass_time(tab, 100ms)
}

// It leaves a gap of 10 m.
const sandbar: List<(F64, F64)> = [(288, 60), (288, 104)]

test "a night's button brings back its shore, with the same plankton at dusk" {
  set_time_limit(24m)
  tab = open_log()
  end_a_kept_night(tab)
  draw_wall(tab, 288)
  pass_ten_seconds_mark(tab)
  start_from(tab, "Tonight")
  expect inlet_said(tab) == "Inlet closed" and tab.has_text(css(".gauges"), "= 360,672 at dusk")
  expect names(tab) == ["Tonight", "Night 2", "Night 1", "Untouched"]

  tab.click("Spade")
  drag_along(tab, [(260, 109), (310, 109)])
  pass_time(tab, 300ms)
  expect inlet_said(tab) == "Inlet 3.5 m"
  start_from(tab, "Night 2")
  expect inlet_said(tab) == "Inlet closed"
  expect names(tab) == ["Tonight", "Night 2", "Night 1", "Untouched"]

  start_from(tab, "Night 1")
  expect inlet_said(tab) == "Inlet 21.5 m"
}

test "the oldest night's button works, though that night makes room for the one that it ends" {
  set_time_limit(24m)
  tab = open_log()
  draw_sandbar(tab, sandbar)
  for _ in 0..3 { end_a_kept_night(tab) }
  pass_ten_seconds_mark(tab)
  expect inlet_said(tab) == "Inlet 21.5 m"

  tab.press_in(button_of(tab, "Night 1"), "enter")
  pass_time(tab, 100ms)
  expect names(tab) == ["Tonight", "Night 4", "Night 3", "Night 2", "Untouched"]
  expect inlet_said(tab) == "Inlet 10.0 m" and tab.is_focused(css(".legend"))

  tab.reload()
  tab.press("l")
  expect names(tab) == ["Tonight", "Untouched"]
}

test "a night's shore has even the strokes that no frame has shown yet" {
  set_time_limit(12m)
  tab = open_log()
  pass_ten_seconds_mark(tab)
  tab.click("Sand")
  point_at(tab, 288, 40)
  tab.pointer_down()
  point_at(tab, 288, 180)
  tab.pointer_up()
  start_from(tab, "Tonight")
  expect inlet_said(tab) == "Inlet closed"

  tab.click("New night")
  pass_time(tab, 100ms)
  expect inlet_said(tab) == "Inlet 21.5 m"
  start_from(tab, "Night 1")
  expect inlet_said(tab) == "Inlet closed"
}

test "losing the GPU ends the night, and the next begins from its shore" {
  set_time_limit(24m)
  tab = open_log()
  draw_sandbar(tab, sandbar)
  pass_time(tab, 2400ms)
  [last] = legend(tab)[..1].map(line => line.replace("Tonight", "Night 1")) else panic("one line")
  expect last.starts_with("Night 1 (inlet 10.0 m)") and last.ends_with("at 0:10")

  tab.lose_gpu(missing_for: 3s)
  pass_time(tab, 1s)
  expect legend(tab)[..2] == ["Tonight: no reading yet", "Night 1 (inlet 10.0 m): 100.0% at 0:00"]

  // The page looks for a GPU every two seconds.
  pass_time(tab, 3100ms)
  expect inlet_said(tab) == "Inlet 10.0 m" and legend(tab)[0].ends_with("at 0:05")
  pass_time(tab, 6s)
  expect legend(tab)[0].ends_with("at 0:15") and legend(tab)[1] == last
}

test "a shore that's chosen while there's no GPU is the one that the next night has" {
  set_time_limit(12m)
  tab = open_log()
  draw_wall(tab, 288)
  end_a_kept_night(tab)
  tab.lose_gpu(missing_for: 1s)
  start_from(tab, "Night 1")
  start_from(tab, "Tonight")
  pass_time(tab, 2s)
  expect inlet_said(tab) == "Inlet closed" and names(tab) == ["Tonight", "Night 1", "Untouched"]
}
