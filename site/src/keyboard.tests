// A viewer who has no pointer works the tools from the keyboard.
import test_tabs { BrowserTab, css }
import ./tabs { Color, color_at, draw_a_frame, inlet_said, look, open_bay, pass_time, point_at }

with test_tabs

fn hold(tab: BrowserTab, keys: [Str], time: Duration) {
  for key in keys { tab.key_down(key) }
  pass_time(tab, time)
  for key in keys { tab.key_up(key) }
}

fn is_ring(color: Color) -> Bool { color.red > 120 and color.red > color.blue - 40 }

test "Tab reaches the water, which then has a ring round it and a line of help" {
  set_time_limit(12m)
  tab = open_bay()
  help = "Arrows move the tool, and Space presses it."
  expect not tab.is_visible(help) and not tab.is_visible(css(".focus-ring"))
  tab.press("tab")
  expect tab.is_focused(css("canvas"))
  expect tab.is_visible(help) and tab.is_visible(css(".focus-ring"))
  tab.press("4")
  expect tab.texts(css("[aria-pressed=true]")) == ["Spade"]

  tab.press("tab")
  expect not tab.is_visible(help) and not tab.is_visible(css(".focus-ring"))
  tab.press("space")
  expect tab.texts(css("[aria-pressed=true]")) == ["Hand"]

  // A click gives the water the focus too, but a viewer with a pointer needs neither.
  tab.click(css("canvas"))
  expect tab.is_focused(css("canvas"))
  expect not tab.is_visible(help) and not tab.is_visible(css(".focus-ring"))
}

// The color this many cells to the screen's right of the middle of the bay, and this many below it.
fn color_from_the_middle(tab: BrowserTab, is_upright: Bool, right: F64, down: F64) -> Color {
  (x, y) = if is_upright { (108.0, 144.0) } else { (144.0, 108.0) }
  seen = tab.color_at(css("canvas"), (x + right) * 2.5, (y + down) * 2.5)
  Color { red: seen.r, green: seen.g, blue: seen.b }
}

test "Space and the right arrow pull the oar 10 m to the screen's right in a second" {
  set_time_limit(24m)
  tab = open_bay()
  is_upright = each(false, true)
  if is_upright { tab.resize(540, 960) }
  tab.press("2")
  tab.press("tab")
  hold(tab, ["space", "right"], 1s)
  look(tab)
  wake = color_from_the_middle(tab, is_upright, 24, 0)
  expect wake.blue > 130 and wake.red < wake.green < wake.blue
  expect color_from_the_middle(tab, is_upright, 66, 0).blue < 60

  // The oar is hard to pick out in its own glow, but Sand's ring shows where it was.
  tab.press("3")
  draw_a_frame(tab)
  expect [47.0, 33.0].all(right => is_ring(color_from_the_middle(tab, is_upright, right, 0)))
}

test "Tab ends a sandbar, and afterward the arrows alone heap no sand" {
  set_time_limit(12m)
  tab = open_bay()
  tab.press("3")
  point_at(tab, 230, 80)
  tab.press("tab")
  tab.key_down("space")
  tab.key_down("down")
  pass_time(tab, 500ms)
  tab.press("tab")
  pass_time(tab, 500ms)
  tab.key_up("space")
  tab.key_up("down")

  tab.press("shift+tab")
  hold(tab, ["right"], 750ms)
  look(tab)
  expect tab.texts(css("[aria-pressed=true]")) == ["Sand"]
  expect [76.0, 90.0, 104.0].all(row => color_at(tab, 230, row).red > 40)
  expect color_at(tab, 230, 111).red < 40

  // The brush's ring has moved on, and there's only water inside it and behind it.
  expect color_at(tab, 267, 100).red > 60 and color_at(tab, 260, 107).red > 60
  expect color_at(tab, 260, 100).red < 40 and color_at(tab, 245, 100).red < 40
}

// A slow page has few ticks to run, and the gauges need fifteen to be sure of a new reading.
fn open_slow_bay() -> BrowserTab {
  tab = open_bay()
  tab.set_frame_rate(4)
  tab
}

fn inlet_after_a_while(tab: BrowserTab) -> Text {
  pass_time(tab, 1500ms)
  inlet_said(tab)
}

test "a stroke by keyboard moves the same sand as by pointer, even if frames are slow" {
  set_time_limit(24m)
  tab = open_slow_bay()
  var readings = List<Text>()
  for is_by_keyboard in [false, true] {
    tab.click("New night")
    pass_time(tab, 500ms)

    // A bar goes out from the red light, and then the spade cuts back across it.
    strokes: List<(Text, Text, (F64, F64), (F64, F64))> = [
      ("3", "down", (288, 60), (288, 104)),
      ("4", "left", (310, 80), (266, 80)),
    ]

    for (tool, arrow, from, to) in strokes {
      tab.press(tool)
      point_at(tab, from.0, from.1)
      if is_by_keyboard {
        tab.focus(css("canvas"))
        hold(tab, ["space", arrow], 1100ms)
      } else {
        tab.pointer_down()
        point_at(tab, to.0, to.1)
        tab.pointer_up()
      }

      readings.push(inlet_after_a_while(tab))
    }
  }

  expect readings[..2] == ["Inlet 10.0 m", "Inlet 13.5 m"]
  expect readings[2..] == readings[..2]
}

// A Mac never reports a key that's let go while Command is down, and nor does a browser whose menu
// is open.
type Ending =
  | key_up
  | shifted_key_up
  | tab_away
  | click_a_button
  | hide_the_page
  | command
  | context_menu

fn end_the_stroke(tab: BrowserTab, ending: Ending) {
  match ending {
    :key_up => tab.key_up("space")
    :shifted_key_up => {
      tab.key_down("shift")
      tab.key_up("space")
      tab.key_up("shift")
    }
    :tab_away => tab.press("tab")
    :click_a_button => tab.click("Sand")
    :hide_the_page => {
      tab.hide()
      tab.show()
    }
    :command => tab.press("meta")
    :context_menu => tab.fire_event(css("canvas"), "contextmenu")
  }
}

test "however a stroke by keyboard ends, the tool doesn't stay pressed" {
  set_time_limit(24m)
  tab = open_slow_bay()
  tab.press("3")
  for k, ending in Ending.all {
    // Each stroke adds 2 m to the bar, and a tool that stayed pressed would close the inlet.
    point_at(tab, 288, 60.0 + F64(k) * 8.0)
    tab.focus(css("canvas"))
    tab.key_down("space")
    hold(tab, ["down"], 200ms)
    end_the_stroke(tab, ending)
    tab.focus(css("canvas"))
    hold(tab, ["down"], 3s)
    if ending is not :key_up | :shifted_key_up { tab.key_up("space") }
    expect (ending, inlet_said(tab)) == (ending, "Inlet {(19.0 - F64(k) * 2.0).to_fixed(1)} m")
  }
}

test "a pointer that's let go where the page can't hear it doesn't stay pressed either" {
  set_time_limit(12m)
  tab = open_slow_bay()
  tab.press("3")
  for ending in [Ending.hide_the_page, :context_menu] {
    point_at(tab, 288, 40)
    tab.pointer_down()
    end_the_stroke(tab, ending)
    point_at(tab, 288, 180)
    tab.pointer_up()
    expect (ending, inlet_after_a_while(tab)) == (ending, "Inlet 21.5 m")
  }
}
