// Where the page's panels and words lie over the picture, in windows of each size.
import test_tabs { BoundingBox, BrowserTab, css }
import ./play { Opening }
import ./tabs { draw_wall, in_a_bloom, open_bay, pass_time }

with test_tabs
with Opening = in_a_bloom

// The untouched inlet's two lights, each with a meter of its glow all round.
fn lights_in(width: Int, height: Int) -> List<BoundingBox> {
  (long, short) = (F64(max(width, height)), F64(min(width, height)))
  scale = min(long / 384.0, short / 216.0)
  [(286.5, 64.5), (288.5, 152.5)].map(((east, south)) => {
    along = long / 2.0 + (east - 192.0 - 4.0) * scale
    across = short / 2.0 + (south - 108.0 - 4.0) * scale
    (x, y) = if height > width { (across, along) } else { (along, across) }
    BoundingBox { x, y, width: 8.0 * scale, height: 8.0 * scale }
  })
}

fn expect_lights_clear(tab: BrowserTab, width: Int, height: Int) {
  tab.resize(width, height)
  covers = tab.bounding_boxes(css("header > *, footer > *, [role=tooltip]"))
  hidden = lights_in(width, height).filter(light => covers.any(cover => cover.overlaps(light)))
  expect (width, height, hidden) == (width, height, [])
}

// Sand has the longest help, the keyboard adds a line, and a touch screen has the tallest buttons.
fn open_with_sand() -> BrowserTab {
  tab = open_bay(has_touch: each(false, true))
  pass_time(tab, 50ms)
  tab.press("3")
  tab.press("tab")
  expect tab.is_visible(css(".keys"))
  expect tab.has_text(css(".news"), "A bloom") and tab.has_text(css("footer"), "red or green light")
  tab
}

fn is_within(part: BoundingBox, whole: BoundingBox) -> Bool {
  whole.x <= part.x
    and part.x + part.width <= whole.x + whole.width
    and whole.y <= part.y
    and part.y + part.height <= whole.y + whole.height
}

fn expect_to_fit_sideways(tab: BrowserTab, width: Int, height: Int) {
  tab.resize(width, height)
  window = BoundingBox { x: 0, y: 0, width: F64(width), height: F64(height) }
  panel = tab.bounding_box(css(".gauges"))
  expect (width, height, is_within(panel, BoundingBox { ..window, height: window.height / 5.0 }))
    == (width, height, true)

  figures = tab.bounding_boxes(css(".gauges :is(li, p, span, .bar)"))
  expect figures.size == 10
    and figures.all(figure => is_within(figure, panel) and figure.width > 12)
  expect not tab.overflows_horizontally(css(".gauges, .gauges :is(section, li, p)"))
  expect tab.bounding_boxes(css("button, footer p, .news")).all(part => is_within(part, window))
}

const sideways_phones: List<(Int, Int)> = [(568, 320), (780, 360), (844, 390)]

test "nothing covers either light on a phone, whichever way it's held, or on a desk" {
  set_time_limit(12m)
  tab = open_with_sand()
  for (width, height) in sideways_phones + [(320, 568), (1152, 648)] {
    expect_lights_clear(tab, width, height)
  }
}

test "on a sideways phone every figure fits in the top fifth, even with the longest reading" {
  set_time_limit(12m)
  tab = open_with_sand()
  for (width, height) in sideways_phones { expect_to_fit_sideways(tab, width, height) }

  tab.resize(960, 540)
  draw_wall(tab, 208)
  expect tab.has_text(css(".tides"), "24% left outside")
  for (width, height) in sideways_phones { expect_to_fit_sideways(tab, width, height) }
  for width in sides {
    if width >= 568 { expect_to_fit_sideways(tab, width, 320) }
    tab.resize(width, 700)
    expect not tab.overflows_horizontally(css("header, .gauges, .gauges :is(section, li, p)"))
  }
}

// These crowd round the smallest windows, and both sides of each size where the layout changes.
const sides = [
  320, 340, 375, 414, 480, 544, 545, 568, 600, 667, 704, 705, 768, 850, 970, 1280, 2560,
]

test "nothing covers either light in any window from 568 by 320 up, upright or sideways" {
  set_time_limit(24m)
  tab = open_with_sand()
  for width in sides {
    for height in sides.filter(side => max(side, width) >= 568) {
      expect_lights_clear(tab, width, height)
      if height <= 480 { expect_to_fit_sideways(tab, width, height) }
    }
  }
}

test "no button's tooltip covers a light on the smallest phone" {
  set_time_limit(12m)
  tab = open_with_sand()
  for (width, height) in [(568, 320), (320, 568)] {
    tab.resize(width, height)
    for button in ["Hand", "Oar", "Sand", "Spade", "Reveal", "New night", "Log"] {
      tab.press("tab")
      tab.focus(button)
      expect tab.is_visible(css("[role=tooltip]"))
      expect_lights_clear(tab, width, height)
    }
  }
}
