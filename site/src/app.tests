import test_tabs { css, open_blank_tab, open_tab, wait }
import ./tabs { color_at, drag_along, look, open_bay, pass_time, point_at }

with test_tabs

test "a browser without a GPU is told so" {
  tab = open_tab("/")
  wait(100ms)
  expect tab.is_visible("This page needs a browser that has WebGPU.")
}

test "the first screen has dark blue water and a pale beach" {
  set_time_limit(12m)
  tab = open_bay()
  (water, sand) = (color_at(tab, 200, 100), color_at(tab, 288, 60))
  expect water.red < 15 and 20 < water.blue < 50
  expect sand.red > 35
}

test "a hand leaves a blue wake, and the water elsewhere stays dark" {
  set_time_limit(12m)
  tab = open_bay()
  drag_along(tab, List.filled_by(8, k => (180.0 + F64(k) * 7.0, 70.0)))
  look(tab)
  wake = color_at(tab, 205, 70)
  expect wake.blue > 130 and wake.red < wake.green < wake.blue
  expect color_at(tab, 220, 146).blue < 50
}

test "a tool is chosen by its button or its key" {
  tab = open_tab("/")
  expect tab.texts(css("[aria-pressed=true]")) == ["Hand"]
  tab.click("Oar")
  expect tab.texts(css("[aria-pressed=true]")) == ["Oar"]
  expect tab.is_visible("Pull a short stroke, and watch its eddies wander.")
  tab.press("1")
  expect tab.is_visible("Drag to trail your fingers through the water, or tap the boat.")
}

test "the hand, and then the oar, is drawn at the pointer" {
  set_time_limit(12m)
  tab = open_bay()
  point_at(tab, 200, 70)
  wait(50ms)

  // The palm is ahead of the pointer, and the oar's shaft is off to its right.
  expect color_at(tab, 207, 80).red > 35 and color_at(tab, 188, 79).red < 20
  tab.press("2")
  wait(50ms)
  expect color_at(tab, 207, 80).red < 20 and color_at(tab, 188, 79).red > 35
}

test "a sandbar appears where it's drawn, takes the red beacon with it, and can be dug away" {
  set_time_limit(12m)
  tab = open_bay()
  tab.click("Sand")
  drag_along(tab, [(284.0, 55.0), (284.0, 120.0)])
  point_at(tab, 200, 20)
  look(tab)
  expect color_at(tab, 284, 90).red > 40 and color_at(tab, 284, 140).red < 40
  (north_light, south_light) = (color_at(tab, 286, 126), color_at(tab, 284, 152))
  expect north_light.red > north_light.green + 20 and south_light.green > south_light.red + 20

  tab.click("Spade")
  drag_along(tab, [(265.0, 90.0), (305.0, 90.0)])
  look(tab)
  expect color_at(tab, 284, 90).red < 30
}

test "the census line shows on the water for Sand and for Spade, and for no other tool" {
  set_time_limit(12m)
  tab = open_bay()
  for tool in ["Sand", "Spade", "Hand", "Oar"] {
    tab.click(tool)
    wait(50ms)
    for row in [75.0, 108.0, 140.0] {
      beside = max(color_at(tab, 285, row).red, color_at(tab, 291, row).red)
      line = color_at(tab, 288, row)
      expect (tool, line.red > beside + 15) == (tool, tool is "Sand" | "Spade")
      expect line.blue < 100
    }
  }
}

test "the headland is covered with green trees" {
  set_time_limit(12m)
  tab = open_bay()
  colors = List.filled_by(12, k => color_at(tab, 255.0 + F64(k) * 3.0, 195))
  expect colors.count(color => color.green > 25 and color.green > color.red + 10) >= 2
}

test "a wake goes dark once it's spent, and Reveal shows it in rose" {
  set_time_limit(48m)
  tab = open_bay()

  // A single stroke would carry its spent water off, and draw fresh water in behind it.
  drag_along(tab, List.filled_by(7, k => (if k % 2 == 0 { 180.0 } else { 230.0 }, 70.0)))
  pass_time(tab, 3500ms)
  point_at(tab, 340, 150)
  look(tab)
  spent = color_at(tab, 203, 70)
  expect spent.blue < 80 and spent.red < 30

  tab.click("Reveal")
  look(tab)
  expect color_at(tab, 203, 70).red > 50
  untouched = color_at(tab, 235, 120)
  expect untouched.red < 30 and untouched.blue > 55
}

test "fresh water shows as a thin blue filament between an oar's two dark eddies" {
  set_time_limit(24m)
  tab = open_bay()
  tab.press("2")
  drag_along(tab, List.filled_by(8, k => (180.0 + F64(k) * 5.6, 100.0)))
  point_at(tab, 340, 150)
  pass_time(tab, 3500ms)
  look(tab)
  expect color_at(tab, 240, 78).blue > 70 and color_at(tab, 240, 124).blue > 70

  // Each of these lines runs down through one eddy, the filament and the other eddy. It has two
  // colors for each cell, and the filament is between rows 106 and 110.
  for x in [234.0, 238.0, 242.0, 246.0] {
    line = List.filled_by(44, k => color_at(tab, x, 92.0 + F64(k) / 2.0))
    expect 1 <= line.count(color => color.blue > 55) <= 8
    brightest = line.max_by(color => color.blue) else panic("the line isn't empty")
    expect line[28..36].has(brightest) and brightest.red < brightest.green < brightest.blue
  }
}

test "on a phone the controls fit, and a tap lights the water under the finger" {
  set_time_limit(12m)
  tab = open_blank_tab()
  tab.add_gpu()
  tab.add_touch_screen()
  tab.resize(390, 800)
  tab.visit("/")
  pass_time(tab, 100ms)
  tab.finger_down(css("canvas"), 170, 430)
  tab.finger_up()
  look(tab)
  expect tab.color_at(css("canvas"), 170, 430).b > 130
  expect tab.color_at(css("canvas"), 200, 520).b < 50

  // The green beacon has turned with the rest of the picture.
  expect tab.color_at(css("canvas"), 275, 574).g > 150

  for box in [tab.bounding_box(css(".tray")), tab.bounding_box(css(".gauges"))] {
    expect box.x >= 0 and box.x + box.width <= 390
  }
}

test "the toolbar and the figures fit in a window of any width, from the smallest phone's up" {
  set_time_limit(12m)
  tab = open_bay()
  tab.set_gpu_drawing(false)
  for width in 320..=800 by 15 {
    tab.resize(width, 568)
    for part in [".tray", "footer p", ".gauges"] {
      box = tab.bounding_box(css(part))
      expect 0 <= box.x and box.x + box.width <= F64(width)
    }
  }
}
