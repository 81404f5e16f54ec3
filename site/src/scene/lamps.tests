import test_tabs
import ../tabs { color_at, open_bay }

test "a firefly that's blinking shows yellow over the forest" with test_tabs {
  set_time_limit(12m)
  tab = open_bay()
  blinking = fireflies(Shore(), 0.1).filter(firefly => firefly.color.r > 0.45)
  colors = blinking
    .filter(firefly => firefly.at.x > 0 and 0 < firefly.at.y < 215)
    .map(firefly => color_at(tab, F64(firefly.at.x), F64(firefly.at.y)))
  expect colors.size > 0 and colors.all(color => color.red > color.blue + 15)
}
