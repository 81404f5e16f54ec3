import shading { vec2 }
import test_tabs { BrowserTab, css }
import ./bay/helpers { share_open_to_the_sea, shore_with_bar }
import ./play { Opening }
import ./tabs {
  Later, in_a_bloom, color_at, drag_along, draw_a_frame, inlet_said, draw_sandbar, draw_wall,
  lights_shown, numbers_in, open_bay, pass_time,
}

with test_tabs

test "the figures on the page add up while plankton flash, rest and cross the inlet" {
  set_time_limit(12m)
  tab = open_bay()
  drag_along(tab, [(130.0, 100.0), (170.0, 100.0), (210.0, 100.0)])
  pass_time(tab, 500ms)
  [unstirred, lit, 0] = numbers_in(tab, ".population li") else panic("nobody rests so soon")
  expect 5000 < lit < unstirred

  pass_time(tab, 3500ms)
  [ready, flashing, resting] = numbers_in(tab, ".population li") else panic("three phases")
  [population, founders, arrivals, departures] =
    numbers_in(tab, ".population p") else panic("a sum of three terms")
  expect resting >= lit and arrivals > 0 and departures > 0 and arrivals != departures
  expect 350_000 < founders < 400_000
  expect ready + flashing + resting == population
  expect population == founders + arrivals - departures

  // The tide is coming in, so the bay is behind the sea.
  expect tab.bounding_box(css(".bay")).width < tab.bounding_box(css(".sea")).width
}

// The first reading that's well above the one before it. The first to be spent are about 11,000,
// but fresh flashes hide a third of those when they come back.
fn first_surge(figures: [Int]) -> Int {
  for k in 1..figures.size {
    if figures[k] > figures[k - 1] + 4000 { return k }
  }

  panic("there's no surge in {figures}")
}

test "the plankton that a stroke spends are ready again ten seconds later, by the page's clock" {
  set_time_limit(48m)
  tab = open_bay()

  // At this rate a frame is two ticks, so a page that ticked once a frame would take twice as long.
  tab.set_frame_rate(30)
  drag_along(tab, [(130.0, 100.0), (170.0, 100.0), (210.0, 100.0)])

  // The figures change four times a second.
  var ready = List<Int>(), resting = List<Int>()
  for _ in 0..55 {
    pass_time(tab, 250ms)
    figures = numbers_in(tab, ".population li")
    ready.push(figures[0])
    resting.push(figures[2])
  }

  expect first_surge(ready) - first_surge(resting) == 40
}

test "the page says how wide the inlet is, or that it's closed, and a new night restores it" {
  set_time_limit(12m)
  tab = open_bay()
  tab.click("Sand")
  drag_along(tab, [(288.0, 40.0), (288.0, 180.0)])
  pass_time(tab, 300ms)
  expect tab.is_visible("Tide rising · Inlet closed")

  tab.click("Spade")
  drag_along(tab, [(260.0, 109.0), (310.0, 109.0)])
  pass_time(tab, 300ms)
  expect tab.is_visible("Tide rising · Inlet 3.5 m")

  tab.click("New night")
  pass_time(tab, 100ms)
  expect tab.is_visible("Tide rising · Inlet 21.5 m")
}

test "a straight wall closes the inlet unless it's far in, and the page says what it leaves outside" {
  set_time_limit(24m)
  tab = open_bay()
  walls: List<(F64, Text)> = [
    (72, "Inlet closed"),
    (60, "Inlet closed · 11% left outside"),
    (52, "Inlet closed · 24% left outside"),
    (32, "Inlet 21.5 m"),
  ]

  for (meters_east, said) in walls {
    tab.click("New night")
    pass_time(tab, 50ms)
    draw_wall(tab, meters_east * 4.0)
    expect inlet_said(tab) == said
    draw_a_frame(tab)
    expect lights_shown(tab) == (meters_east == 32.0, meters_east == 32.0)
  }
}

// Whether a red light and a green one shine just inside the bowed bar.
fn lights_in_the_bow(tab: BrowserTab) -> (Bool, Bool) {
  (color_at(tab, 226.5, 90.5).red > 200, color_at(tab, 224.5, 126.5).green > 200)
}

test "a bar that bows 20 m inward closes the inlet and has no lights, until it's dug through" {
  set_time_limit(12m)
  tab = open_bay()
  draw_sandbar(tab, [(288, 50), (288, 60), (208, 90), (208, 126), (288, 156), (288, 170)])
  expect inlet_said(tab) == "Inlet closed · 11% left outside"
  draw_a_frame(tab)
  expect lights_in_the_bow(tab) == (false, false) and lights_shown(tab) == (false, false)

  tab.click("Spade")
  drag_along(tab, [(192, 108), (224, 108)])
  pass_time(tab, 300ms)
  expect inlet_said(tab) == "Inlet 8.5 m"
  draw_a_frame(tab)
  expect lights_in_the_bow(tab) == (true, true)
}

// These leave 0.2%, 0.7%, a slanting corner and nearly half outside.
const closing_bars: List<List<(F64, F64)>> = [
  [(280, 40), (280, 180)],
  [(278, 40), (278, 180)],
  [(290, 55), (200, 204)],
  [(156, 12), (156, 204)],
]

test "whatever closes the inlet, the page gives the share that the sea reaches, unless it's 0%" {
  set_time_limit(24m)
  tab = open_bay()
  for bar in closing_bars {
    share = share_open_to_the_sea(shore_with_bar(bar.map(((x, y)) => vec2(F32(x), F32(y)))))
    percent = (share * 100.0).to_fixed(0)
    tab.click("New night")
    pass_time(tab, 50ms)
    draw_sandbar(tab, bar)
    expect inlet_said(tab)
      == if percent == "0" { "Inlet closed" } else { "Inlet closed · {percent}% left outside" }
  }
}

test "the counting goes on after the browser takes the GPU away" {
  set_time_limit(12m)
  tab = open_bay()
  tab.lose_gpu(missing_for: 1s)
  pass_time(tab, 2200ms)
  drag_along(tab, [(130.0, 100.0), (170.0, 100.0), (210.0, 100.0)])
  pass_time(tab, 300ms)
  expect numbers_in(tab, "li.flashing")[0] > 5000
}

const open_notice = "A bloom is drifting down the coast. Even a narrow inlet can let some of it in."

test "the notice of a bloom appears as the bloom begins" with Opening = Later { seconds: 117 } {
  set_time_limit(12m)
  tab = open_bay()
  pass_time(tab, 800ms)
  expect tab.is_visible("Tide rising · Inlet 21.5 m") and not tab.is_visible(open_notice)
  pass_time(tab, 300ms)
  expect tab.texts(css("header [role=status]")) == [open_notice]
}

test "the notice of a bloom stays until the bloom is over" with Opening = Later { seconds: 133 } {
  set_time_limit(12m)
  tab = open_bay()
  pass_time(tab, 800ms)
  expect tab.is_visible(open_notice)
  pass_time(tab, 300ms)
  expect not tab.is_visible(open_notice)
}

test "with the inlet closed, Sand's help and a bloom's notice say that the spade reopens it"
    with Opening = in_a_bloom {
  set_time_limit(12m)
  tab = open_bay()
  draw_wall(tab, 288)
  expect tab.texts(css("[role=status]")) == [
    "A bloom is drifting down the coast, but the inlet is closed. The spade reopens it.",
    "The inlet is closed. The spade reopens it.",
  ]

  tab.click("New night")
  pass_time(tab, 100ms)
  expect tab.texts(css("[role=status]"))
    == [open_notice, "Draw a sandbar out from the red or green light, to narrow the inlet."]
}

// Whatever the tool, the page's words have to agree with its reading of the inlet.
fn expect_words_to_fit(tab: BrowserTab, is_closed: Bool) {
  expect inlet_said(tab).starts_with("Inlet closed") == is_closed
  for tool in ["Hand", "Oar", "Sand", "Spade"] {
    tab.click(tool)
    words = tab.texts(css("[role=status]")).join(" ")
    expect (tool, words.contains("light")) == (tool, tool == "Sand" and not is_closed)
    expect (tool, words.contains("let some of it in")) == (tool, not is_closed)
    expect (tool, words.contains("spade reopens")) == (tool, is_closed)
  }
}

test "the page only speaks of lights, or of a bloom getting in, while the inlet is open"
    with Opening = in_a_bloom {
  set_time_limit(12m)
  tab = open_bay()
  draw_wall(tab, 128)
  expect_words_to_fit(tab, false)
  draw_wall(tab, 208)
  expect_words_to_fit(tab, true)

  tab.click("Spade")
  drag_along(tab, [(192, 108), (224, 108)])
  pass_time(tab, 300ms)
  expect_words_to_fit(tab, false)
}
