// Knocking on the boat, with the page's own 400,000 plankton. Places are in the chart's cells.
import test_tabs { BrowserTab, css, wait }
import ./tabs { Color, color_at, inlet_said, legend, numbers_in, open_bay, pass_time, point_at }

with test_tabs

// The night's clock starts a few frames after the page's.
fn open_at_one_second() -> BrowserTab {
  tab = open_bay()
  pass_time(tab, 950ms)
  tab
}

fn flashing(tab: BrowserTab) -> Int { numbers_in(tab, "li.flashing")[0] }

// Lets a second of the night pass, in which a ripple would set off several times as many as the
// boat, the animals and a hand do together.
fn has_ripple(tab: BrowserTab, second: Duration = 1s) -> Bool {
  pass_time(tab, second)
  expect flashing(tab) < 35_000 or flashing(tab) > 45_000
  flashing(tab) > 45_000
}

test "K makes the count of those flashing leap, and leaves the readings and the inlet alone" {
  set_time_limit(48m)
  tab = open_at_one_second()
  tab.press("k")
  pass_time(tab, 2500ms)
  expect flashing(tab) > 120_000

  tab.press("l")
  pass_time(tab, 2s)
  for k, shown in ["100.8% at 0:05", "102.1% at 0:10", "103.0% at 0:15"] {
    if k > 0 { pass_time(tab, 5s) }
    expect legend(tab)[0] == "Tonight (inlet 21.5 m): {shown}"
  }
}

fn color_after(tab: BrowserTab, time: Duration, x: F64, y: F64) -> Color {
  pass_time(tab, time - 100ms)
  tab.set_gpu_drawing(true)
  wait(100ms)
  color_at(tab, x, y)
}

// The water 20 m from the boat at 0:01.5 and 0:03, and 40 m from it at 0:04.
fn colors_seen(is_knocking: Bool) -> (Color, Color, Color) {
  tab = open_at_one_second()
  if is_knocking { tab.press("k") }
  (early, passed) = (color_after(tab, 500ms, 152, 88), color_after(tab, 1500ms, 152, 88))
  pass_time(tab, 500ms)
  expect is_knocking or 26_000 < flashing(tab) < 28_000
  beyond = color_after(tab, 500ms, 240, 108)
  tab.close()
  (early, passed, beyond)
}

test "the water 20 m away is no brighter until the ripple has passed, and 40 m away it never is" {
  set_time_limit(36m)
  (quiet, knocked) = (colors_seen(false), colors_seen(true))
  expect knocked.0 == quiet.0 and knocked.2 == quiet.2
  expect knocked.1.blue > quiet.1.blue + 60 and knocked.1.green > quiet.1.green + 40
}

// A night is the same every time, and a second ripple would reach some that the first had missed.
// So these figures tell one ripple from two, even from the same place at the same moment.
fn figures_after(steps: fn(BrowserTab)) -> List<Int> {
  tab = open_at_one_second()
  steps(tab)
  pass_time(tab, 1400ms)
  expect inlet_said(tab) == "Inlet 21.5 m"
  figures = numbers_in(tab, ".population")
  tab.close()
  figures
}

test "a held K sends one ripple and moves no sand, and each of two presses in a frame sends its own" {
  set_time_limit(48m)
  once = figures_after(tab => {
    tab.press("k")
    pass_time(tab, 1s)
  })

  held = figures_after(tab => {
    tab.click("Spade")
    tab.click("Log")
    point_at(tab, 288, 62)
    tab.key_down("k")
    for _ in 0..10 {
      pass_time(tab, 100ms)
      tab.key_repeat("k")
    }

    tab.key_up("k")
  })

  twice = figures_after(tab => {
    for _ in 0..2 { tab.press("k") }
    pass_time(tab, 1s)
  })

  expect once[1] > 120_000 and held == once and twice[1] > once[1]
}

test "a ripple ends with its night" {
  set_time_limit(24m)
  tab = open_at_one_second()
  tab.press("k")
  pass_time(tab, 500ms)
  tab.click("New night")
  expect not has_ripple(tab)
}

test "between two slow frames, a knock stays in the night that it was made in" {
  set_time_limit(24m)
  tab = open_at_one_second()
  tab.set_frame_rate(4)
  tab.press("k")
  tab.click("New night")

  // A frame is three ticks at the most, so the night's clock runs at a fifth of the page's.
  expect not has_ripple(tab, second: 5500ms)
  tab.click("New night")
  tab.press("k")
  expect has_ripple(tab, second: 5500ms)
}

test "a knock while the GPU is away isn't saved for later, and K works from inside the log" {
  set_time_limit(24m)
  tab = open_bay()
  tab.lose_gpu(missing_for: 1s)
  pass_time(tab, 500ms)
  tab.press("k")
  pass_time(tab, 1600ms)
  expect not has_ripple(tab)

  tab.press("l")
  tab.press_in(css(".minutes"), "k")
  expect has_ripple(tab)
}

test "a tap on the boat knocks, by pointer, finger or Space" {
  set_time_limit(24m)
  tab = open_bay(has_touch: true)
  for way in ["pointer", "finger", "space"] {
    tab.click("New night")
    pass_time(tab, 50ms)

    // This is 2.5 m from where the boat is at dusk.
    point_at(tab, 70, 118)
    match way {
      "pointer" => {
        tab.pointer_down()
        tab.pointer_up()
      }
      "finger" => {
        tab.finger_down(css("canvas"), 175, 295)
        tab.finger_up()
      }
      else => tab.press_in(css("canvas"), "space")
    }

    expect (way, has_ripple(tab)) == (way, true)
  }
}

test "a press that's held into a new night doesn't knock again, nor one that changes from Sand" {
  set_time_limit(24m)
  tab = open_bay()
  point_at(tab, 70, 128)
  tab.pointer_down()
  tab.press_in("New night", "enter")
  pass_time(tab, 50ms)
  point_at(tab, 71, 128)
  tab.pointer_up()

  tab.press("3")
  tab.pointer_down()
  tab.press("1")
  point_at(tab, 72, 128)
  tab.pointer_up()
  expect not has_ripple(tab)
}
