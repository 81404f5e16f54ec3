import test_tabs { BrowserTab, css, wait }
import ../tabs { Color, color_at, drag_along, look, open_bay }

with test_tabs

fn brightness(color: Color) -> Int { (21 * color.red + 72 * color.green + 7 * color.blue) / 100 }

// The colors round a circle this many cells from the moon's middle.
fn circle(tab: BrowserTab, radius: F64) -> List<Color> {
  List.filled_by(16, k => {
    angle = F64(k) * 0.3927
    color_at(tab, 352.0 + radius * angle.cos(), 52.0 + radius * angle.sin())
  })
}

fn dimmest_and_brightest(colors: [Color]) -> (Int, Int) {
  levels = colors.map(brightness).sorted()
  (levels[0], levels[levels.size - 1])
}

test "the sea mirrors the moon as one soft, pale disc, which is rippled and dimmer than a wake" {
  set_time_limit(12m)
  tab = open_bay()
  tab.resize(1152, 648)
  wait(50ms)
  disc = [1.5, 3.0, 4.5, 6.0].flat_map(radius => circle(tab, radius))
  (dimmest, brightest) = dimmest_and_brightest(disc)
  (_, sea) = dimmest_and_brightest([15.0, 19.0, 24.0].flat_map(radius => circle(tab, radius)))
  expect dimmest > sea + 30
  expect 8 < brightest - dimmest < 40
  expect disc.all(color => color.blue * 7 / 10 < color.red < color.blue)

  // Its edge fades, so most of the rim is neither disc nor sea.
  expect circle(tab, 10.0).count(color => sea < brightness(color) < dimmest) > 8

  // A cell is three pixels here.
  gauges = tab.bounding_box(css(".gauges"))
  expect gauges.y + gauges.height < (52.0 - 15.0) * 3.0

  drag_along(tab, List.filled_by(8, k => (180.0 + F64(k) * 7.0, 70.0)))
  look(tab)
  wake = List.filled_by(20, k => color_at(tab, 200.0 + F64(k), 70))
  expect brightest < wake.sum(brightness) / wake.size
}
