// A viewer who has no pointer works the tools from the keyboard.
import test_tabs { BrowserTab, css }
import ./tabs { Color, color_at, look, open_bay, pass_time, point_at }

with test_tabs

fn hold(tab: BrowserTab, keys: [Str], time: Duration) {
  for key in keys { tab.key_down(key) }
  pass_time(tab, time)
  for key in keys { tab.key_up(key) }
}

fn is_wood(color: Color) -> Bool { color.red > 35 and color.red > color.green }

test "Tab reaches the water, which then has a ring round it and a line of help" {
  set_time_limit(12m)
  tab = open_bay()
  help = "Arrows move the tool, and Space presses it."
  expect not tab.is_visible(help) and not tab.is_visible(css(".focus-ring"))
  tab.press("tab")
  expect tab.is_focused(css("canvas"))
  expect tab.is_visible(help) and tab.is_visible(css(".focus-ring"))
  tab.press("4")
  expect tab.texts(css("[aria-pressed=true]")) == ["Spade"]

  tab.press("tab")
  expect not tab.is_visible(help) and not tab.is_visible(css(".focus-ring"))
  tab.press("space")
  expect tab.texts(css("[aria-pressed=true]")) == ["Hand"]

  // A click gives the water the focus too, but a viewer with a pointer needs neither.
  tab.click(css("canvas"))
  expect tab.is_focused(css("canvas"))
  expect not tab.is_visible(help) and not tab.is_visible(css(".focus-ring"))
}

// The color this many cells to the screen's right of the middle of the bay, and this many below it.
fn color_from_the_middle(tab: BrowserTab, is_upright: Bool, right: F64, down: F64) -> Color {
  (x, y) = if is_upright { (108.0, 144.0) } else { (144.0, 108.0) }
  seen = tab.color_at(css("canvas"), (x + right) * 2.5, (y + down) * 2.5)
  Color { red: seen.r, green: seen.g, blue: seen.b }
}

test "Space and the right arrow pull the oar 10 m to the screen's right in a second" {
  set_time_limit(24m)
  tab = open_bay()
  is_upright = each(false, true)
  if is_upright { tab.resize(540, 960) }
  tab.press("2")
  tab.press("tab")
  hold(tab, ["space", "right"], 1s)
  look(tab)
  wake = color_from_the_middle(tab, is_upright, 24, 0)
  expect wake.blue > 130 and wake.red < wake.green < wake.blue
  expect color_from_the_middle(tab, is_upright, -40, 0).blue < 60

  // The oar's shaft lies across its path.
  shaft = if is_upright { -17.0 } else { 17.0 }
  expect any right in 38..=42 {
    is_wood(color_from_the_middle(tab, is_upright, F64(right), shaft))
  }
}

test "Tab ends a sandbar, and afterward the arrows alone heap no sand" {
  set_time_limit(12m)
  tab = open_bay()
  tab.press("3")
  point_at(tab, 230, 80)
  tab.press("tab")
  tab.key_down("space")
  tab.key_down("down")
  pass_time(tab, 500ms)
  tab.press("tab")
  pass_time(tab, 500ms)
  tab.key_up("space")
  tab.key_up("down")

  tab.press("shift+tab")
  hold(tab, ["right"], 750ms)
  look(tab)
  expect tab.texts(css("[aria-pressed=true]")) == ["Sand"]
  expect [76.0, 90.0, 104.0].all(row => color_at(tab, 230, row).red > 40)
  expect color_at(tab, 230, 111).red < 40

  // The brush's ring has moved on, and there's only water inside it and behind it.
  expect color_at(tab, 267, 100).red > 60 and color_at(tab, 260, 107).red > 60
  expect color_at(tab, 260, 100).red < 40 and color_at(tab, 245, 100).red < 40
}
