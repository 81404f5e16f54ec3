import test_tabs { open_tab, wait }
import ./tabs { color_at, open_bay }

with test_tabs

test "a browser without a GPU is told so" {
  tab = open_tab("/")
  wait(100ms)
  expect tab.is_visible("This page needs a browser that has WebGPU.")
}

test "the first screen has dark blue water and a pale beach" {
  tab = open_bay()
  (water, sand) = (color_at(tab, 200, 100), color_at(tab, 288, 60))
  expect water.red < 15 and 20 < water.blue < 50
  expect sand.red > 35
}
