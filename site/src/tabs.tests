// Helpers for tests that open the page. Places are in the chart's cells.
import test_tabs { BrowserTab, css, open_blank_tab, wait }
import ./log/helpers { still_night }
import ./log/readings { Reading }
import ./play { Opening }

pub data Color { red: Int, green: Int, blue: Int }

// A night that begins this long after dusk. Unless it's given readings, nothing happened till then.
pub data Later { seconds: Size, readings: List<Reading>? = none }

pub Later is Opening {
  fn seconds_after_dusk(self) -> Size { @seconds }
  fn skipped_readings(self) -> List<Reading> { @readings else still_night(@seconds - 1) }
}

pub const in_a_bloom = Later { seconds: 119 }

pub fn open_bay(has_touch: Bool = false) -> BrowserTab {
  tab = open_blank_tab()
  tab.add_gpu()
  if has_touch { tab.add_touch_screen() }
  tab.resize(960, 540)
  tab.visit("/")
  wait(100ms)
  tab
}

fn pixels_per_cell(tab: BrowserTab) -> F64 { tab.bounding_box(css("canvas")).width / 384.0 }

pub fn color_at(tab: BrowserTab, x: F64, y: F64) -> Color {
  seen = tab.color_at(css("canvas"), x * pixels_per_cell(tab), y * pixels_per_cell(tab))
  Color { red: seen.r, green: seen.g, blue: seen.b }
}

// The tests' GPU draws slowly, so this lets time pass without drawing.
pub fn pass_time(tab: BrowserTab, time: Duration) {
  tab.set_gpu_drawing(false)
  wait(time)
}

pub fn draw_a_frame(tab: BrowserTab) {
  tab.set_gpu_drawing(true)
  wait(50ms)
}

// Draws enough frames for the plankton's streaks to build up.
pub fn look(tab: BrowserTab) {
  tab.set_gpu_drawing(true)
  wait(400ms)
}

pub fn point_at(tab: BrowserTab, x: F64, y: F64) {
  tab.point_at(css("canvas"), x * pixels_per_cell(tab), y * pixels_per_cell(tab))
}

// Presses at the first place and moves through the others, ten of them a second.
pub fn drag_along(tab: BrowserTab, places: [(F64, F64)]) {
  for k, (x, y) in places {
    point_at(tab, x, y)
    if k == 0 { tab.pointer_down() }
    pass_time(tab, 100ms)
  }

  tab.pointer_up()
}

// Draws with Sand, and waits for the gauges to show it.
pub fn draw_sandbar(tab: BrowserTab, places: [(F64, F64)]) {
  tab.click("Sand")
  drag_along(tab, places)
  pass_time(tab, 300ms)
}

// From the north shore to the south shore.
pub fn draw_wall(tab: BrowserTab, column: F64) {
  draw_sandbar(tab, [(column, 12.0), (column, 204.0)])
}

pub fn numbers_in(tab: BrowserTab, selector: Str) -> List<Int> {
  text = tab.texts(css(selector)).join(" ").replace(",", "")
  text.split(' ').list().filter_map(word => word.to_int())
}

pub fn inlet_said(tab: BrowserTab) -> Text {
  [line] = tab.texts(css(".tides p")) else panic("there's one reading")
  line.cut_text(" · ").1 else panic("the tide comes first")
}

// Whether the red light and the green one shine where the untouched inlet has them.
pub fn lights_shown(tab: BrowserTab) -> (Bool, Bool) {
  (north, south) = (color_at(tab, 286.5, 64.5), color_at(tab, 288.5, 152.5))
  (
    north.red > 200 and north.red > north.blue + 20,
    south.green > 200 and south.green > south.red + 20,
  )
}

pub fn legend(tab: BrowserTab) -> List<Text> { tab.texts(css(".legend p")) }
