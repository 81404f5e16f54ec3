// Where the page's panels and words lie over the picture, in windows of each size.
import test_tabs { BoundingBox, BrowserTab, css }
import ./play { Opening }
import ./tabs {
  Later, draw_sandbar, draw_wall, in_a_bloom, inlet_said, legend, open_bay, pass_time,
}

with test_tabs
with Opening = in_a_bloom

// The untouched inlet's two lights, each with a meter of its glow all round.
fn lights_in(width: Int, height: Int) -> List<BoundingBox> {
  (long, short) = (F64(max(width, height)), F64(min(width, height)))
  scale = min(long / 384.0, short / 216.0)
  [(286.5, 64.5), (288.5, 152.5)].map(((east, south)) => {
    along = long / 2.0 + (east - 192.0 - 4.0) * scale
    across = short / 2.0 + (south - 108.0 - 4.0) * scale
    (x, y) = if height > width { (across, along) } else { (along, across) }
    BoundingBox { x, y, width: 8.0 * scale, height: 8.0 * scale }
  })
}

fn expect_lights_clear(tab: BrowserTab, width: Int, height: Int) {
  tab.resize(width, height)
  covers = tab.bounding_boxes(css("header > *, footer > *, [role=tooltip], #log"))
  hidden = lights_in(width, height).filter(light => covers.any(cover => cover.overlaps(light)))
  expect (width, height, hidden) == (width, height, [])
}

// Sand has the longest help, the keyboard adds a line, and a touch screen has the tallest buttons.
fn open_with_sand() -> BrowserTab {
  tab = open_bay(has_touch: each(false, true))
  pass_time(tab, 50ms)
  tab.press("3")
  tab.press("tab")
  expect tab.is_visible(css(".keys"))
  expect tab.has_text(css(".news"), "A bloom") and tab.has_text(css("footer"), "red or green light")
  tab
}

fn is_within(part: BoundingBox, whole: BoundingBox) -> Bool {
  whole.x <= part.x
    and part.x + part.width <= whole.x + whole.width
    and whole.y <= part.y
    and part.y + part.height <= whole.y + whole.height
}

fn expect_to_fit_sideways(tab: BrowserTab, width: Int, height: Int) {
  tab.resize(width, height)
  window = BoundingBox { x: 0, y: 0, width: F64(width), height: F64(height) }
  panel = tab.bounding_box(css(".gauges"))
  expect (width, height, is_within(panel, BoundingBox { ..window, height: window.height / 5.0 }))
    == (width, height, true)

  figures = tab.bounding_boxes(css(".gauges :is(li, p, span, .bar)"))
  expect figures.size == 13
    and figures.all(figure => is_within(figure, panel) and figure.width > 12)
  expect not tab.overflows_horizontally(css(".gauges, .gauges :is(section, li, p)"))
  expect tab.bounding_boxes(css("button, footer p, .news")).all(part => is_within(part, window))
}

const sideways_phones: List<(Int, Int)> = [(568, 320), (780, 360), (844, 390)]

test "nothing covers either light on a phone, whichever way it's held, or on a desk" {
  set_time_limit(12m)
  tab = open_with_sand()
  for (width, height) in sideways_phones + [(320, 568), (1152, 648)] {
    expect_lights_clear(tab, width, height)
  }
}

test "on a sideways phone every figure fits in the top fifth, even with the longest reading" {
  set_time_limit(12m)
  tab = open_with_sand()
  for (width, height) in sideways_phones { expect_to_fit_sideways(tab, width, height) }

  tab.resize(960, 540)
  draw_wall(tab, 208)
  expect tab.has_text(css(".tides"), "24% left outside")
  for (width, height) in sideways_phones { expect_to_fit_sideways(tab, width, height) }
  for width in sides {
    if width >= 568 { expect_to_fit_sideways(tab, width, 320) }
    tab.resize(width, 700)
    expect not tab.overflows_horizontally(css("header, .gauges, .gauges :is(section, li, p)"))
  }
}

test "on the smallest phone each sign of the sum stays with its figure, and Hand's help is clear of the lights" {
  set_time_limit(12m)
  tab = open_with_sand()
  tab.press("1")
  pass_time(tab, 500ms)
  for (width, height) in sideways_phones + [(320, 568)] { expect_lights_clear(tab, width, height) }

  terms = css(".population p span")
  expect tab.texts(terms).map(term => term.cut(' ').0) == ["=", "+", "−"]
  for width in 320..=380 by 4 {
    tab.resize(width, 568)
    first = tab.bounding_box(css(".population strong"))
    expect tab.bounding_boxes(terms).all(term => (term.height - first.height).abs() < 1)
    expect not tab.overflows_horizontally(css(".population p"))
    if width == 320 {
      expect tab.bounding_boxes(terms)[2].y > first.y + first.height - 1
    }
  }
}

// These crowd round the smallest windows, and both sides of each size where the layout changes.
const sides = [
  320, 340, 375, 414, 480, 544, 545, 568, 600, 667, 704, 705, 768, 850, 970, 1280, 2560,
]

test "nothing covers either light in any window from 568 by 320 up, upright or sideways" {
  set_time_limit(24m)
  tab = open_with_sand()
  for width in sides {
    for height in sides.filter(side => max(side, width) >= 568) {
      expect_lights_clear(tab, width, height)
      if height <= 480 { expect_to_fit_sideways(tab, width, height) }
    }
  }
}

test "no button's tooltip covers a light on the smallest phone" {
  set_time_limit(12m)
  tab = open_with_sand()
  for (width, height) in [(568, 320), (320, 568)] {
    tab.resize(width, height)
    for button in ["Hand", "Oar", "Sand", "Spade", "Reveal", "New night", "Log"] {
      tab.press("tab")
      tab.focus(button)
      expect tab.is_visible(css("[role=tooltip]"))
      expect not tab.overflows_horizontally(css("[role=tooltip]"))
      expect_lights_clear(tab, width, height)
    }
  }
}

// Each night here has begun well after 0:10, so it's kept.
fn keep_three_nights(tab: BrowserTab) {
  for _ in 0..3 {
    tab.click("New night")
    pass_time(tab, 50ms)
  }
}

fn expect_log_to_fit(tab: BrowserTab, width: Int, height: Int) {
  tab.resize(width, height)
  window = BoundingBox { x: 0, y: 0, width: F64(width), height: F64(height) }
  log = tab.bounding_box(css("#log"))
  expect (width, height, is_within(log, window) and log.height > 200) == (width, height, true)
  expect not tab.overflows_horizontally(css("#log, .minutes, .minutes :is(th, td), .legend li"))
  expect not log.overlaps(tab.bounding_box(css(".tray")))
}

test "from 960 by 540 up, the open log leaves the gauges, the tools and the lights clear" {
  set_time_limit(24m)
  tab = open_with_sand()
  keep_three_nights(tab)
  draw_wall(tab, 208)
  tab.press("l")
  expect legend(tab).size == 5 and tab.has_text(css(".tides"), "24% left outside")
  for width in [960, 1152, 2560] {
    for height in [540, 545, 648, 960, 961, 1153, 1400, 2600] {
      expect_log_to_fit(tab, width, height)
      expect_lights_clear(tab, width, height)
      log = tab.bounding_box(css("#log"))
      expect not tab.bounding_boxes(css("header > *, footer > *")).any(part => part.overlaps(log))
    }
  }
}

test "with the log open, a sandbar from the red light to the green one closes the inlet" {
  set_time_limit(24m)
  tab = open_bay()
  keep_three_nights(tab)
  tab.press("l")
  for (width, height) in [(960, 540), (1152, 648)] {
    tab.resize(width, height)
    tab.click("New night")
    pass_time(tab, 50ms)
    expect inlet_said(tab) == "Inlet 21.5 m" and legend(tab).size == 5
    draw_sandbar(tab, [(286.5, 64.5), (288.5, 152.5)])
    expect inlet_said(tab) == "Inlet closed"
  }
}

// The part of the log that its heading doesn't cover.
fn is_in_view(tab: BrowserTab, target: Str) -> Bool {
  (log, heading) = (tab.bounding_box(css("#log")), tab.bounding_box(css(".heading")))
  part = tab.bounding_box(target)
  is_within(part, log) and not part.overlaps(heading)
}

test "at 960 by 540, the empty table's one line shows below three past nights without scrolling"
    with Opening = Later { seconds: 11 } {
  set_time_limit(12m)
  tab = open_bay(has_touch: each(false, true))
  keep_three_nights(tab)

  // The keyboard's line of help takes some of the log's room.
  tab.press_in(css("canvas"), "left")
  tab.press("l")
  expect legend(tab).size == 5 and tab.is_visible(css(".keys"))

  message = css(".table-message", text: "The first row comes at 1:00.")
  (line, headings) = (tab.bounding_box(message), tab.bounding_box(css(".minutes thead")))
  expect is_in_view(tab, message) and is_in_view(tab, css(".log svg:has(.line)"))
  expect line.y >= headings.y + headings.height and line.height < 25
  expect not tab.is_visible(css(".minutes svg"))
}

fn legend_line(number: Int) -> Text { css(".legend li:nth-of-type({number})") }

fn legend_button(number: Int) -> Text { css(".legend li:nth-of-type({number}) button") }

test "on the smallest phone, all of the legend can be reached by touch and by Tab" {
  set_time_limit(24m)
  tab = open_bay(has_touch: true)
  keep_three_nights(tab)
  for (width, height) in [(568, 320), (320, 568)] {
    tab.resize(width, height)
    window = BoundingBox { x: 0, y: 0, width: F64(width), height: F64(height) }
    expect tab.bounding_boxes(css("button")).all(button => is_within(button, window))
    tab.tap("Log")
    expect_log_to_fit(tab, width, height)
    for number in 1..=5 {
      for _ in 0..8 {
        if is_in_view(tab, legend_line(number)) { break }
        tab.finger_down(css("#log"), 100, 120)
        tab.finger_move(css("#log"), 100, 60)
        tab.finger_up()
      }

      expect (width, number, is_in_view(tab, legend_line(number))) == (width, number, true)
    }

    tab.tap(legend_button(4))
    pass_time(tab, 50ms)
    expect legend(tab)[1].starts_with(if width == 568 { "Night 4" } else { "Night 5" })
    tab.tap("Close the log")
    expect not tab.is_visible(css("#log"))

    tab.press_in("Log", "enter")
    tab.press("tab")
    for number in 1..=4 {
      tab.press("tab")
      expect tab.is_focused(legend_button(number)) and is_in_view(tab, legend_line(number))
    }

    // The untouched line has no button, so it has to come into view with the last night's.
    expect is_in_view(tab, legend_line(5))
    tab.press("tab")
    expect tab.is_focused(css(".minutes"))
    tab.press("escape")
  }
}
