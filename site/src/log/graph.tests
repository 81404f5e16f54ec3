import test_tabs { BoundingBox, BrowserTab, css }
import ../play { Opening }
import ../tabs { Later, legend, open_bay, pass_time }
import ./helpers { reading }

with test_tabs

// The bay falls steadily to half in thirteen minutes, and its inlet is narrowed at 5:00.
const thirteen_minutes = Later {
  seconds: 781,
  readings: List.filled_by(157, k => {
    reading(k * 5, departures: 1156 * k, inlet: if k < 60 { "21.5 m" } else { "8.0 m" })
  }),
}

fn middle_of(box: BoundingBox) -> (F64, F64) { (box.x + box.width / 2.0, box.y + box.height / 2.0) }

// Where the axes' own labels put this time and this percentage.
fn place_of(tab: BrowserTab, seconds: F64, percent: F64) -> (F64, F64) {
  [dusk, .., end] =
    tab.bounding_boxes(css(".time")).map(box => middle_of(box).0) else panic("labels")
  [low, .., high] =
    tab.bounding_boxes(css(".share")).map(box => middle_of(box).1) else panic("labels")
  (dusk + (end - dusk) * seconds / 900.0, low + (high - low) * (percent - 40.0) / 80.0)
}

fn is_near(a: (F64, F64), b: (F64, F64)) -> Bool { max((a.0 - b.0).abs(), (a.1 - b.1).abs()) < 3.0 }

fn corner_of(box: BoundingBox) -> (F64, F64) { (box.x + box.width, box.y + box.height) }

test "the lines, the blooms and the mark are where the axes say" with Opening = thirteen_minutes {
  set_time_limit(12m)
  tab = open_bay()
  tab.press("l")
  expect tab.texts(css(".time")) == ["0:00", "5:00", "10:00", "15:00"]
  expect tab.texts(css(".share")) == ["40%", "60%", "80%", "100%", "120%"]
  expect legend(tab) == ["Tonight (inlet 8.0 m): 50.0% at 13:00", "Untouched: about 59% at 12:00"]

  expect is_near(corner_of(tab.bounding_box(css("path.tonight"))), place_of(tab, 780, 50))
  expect is_near(corner_of(tab.bounding_box(css("path.untouched"))), place_of(tab, 720, 50.4))
  expect is_near(middle_of(tab.bounding_box(css(".mark"))), place_of(tab, 300, 80.8))
  expect tab.name_of(css(".mark")) == "Inlet 8.0 m at 5:00"
  blooms = tab.bounding_boxes(css(".bloom"))
  expect blooms.size == 7 and is_near(corner_of(blooms[1]), place_of(tab, 254, 40))

  tab.click("New night")
  pass_time(tab, 50ms)
  expect is_near(corner_of(tab.bounding_box(css("path.past-1"))), place_of(tab, 780, 50))
}
