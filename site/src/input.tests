// On a slow machine, or while the shaders compile, a viewer can do several things between two
// frames. No frame comes in these tests until time is passed.
import test_tabs { BrowserTab, css }
import ./tabs { open_bay, pass_time, point_at }

with test_tabs

fn stroke_across_the_mouth(tab: BrowserTab) {
  point_at(tab, 288, 40)
  tab.pointer_down()
  point_at(tab, 288, 180)
  tab.pointer_up()
}

fn is_inlet_closed(tab: BrowserTab) -> Bool {
  pass_time(tab, 300ms)
  [reading] = tab.texts(css(".tides p")) else panic("there's one reading")
  expect reading is "Tide rising · Inlet closed" | "Tide rising · Inlet 21.5 m"
  reading.ends_with("closed")
}

test "a stir doesn't turn into a sandbar if Sand is chosen just after it" {
  set_time_limit(12m)
  tab = open_bay()
  stroke_across_the_mouth(tab)
  tab.click("Sand")
  expect not is_inlet_closed(tab)
}

test "a sandbar that's drawn just before a new night isn't in it" {
  set_time_limit(12m)
  tab = open_bay()
  tab.click("Sand")
  stroke_across_the_mouth(tab)
  tab.click("New night")
  expect not is_inlet_closed(tab)
}

type Step = stroke | change_tool | new_night

test "steps that fall between two frames take effect in the order that they were made" {
  set_time_limit(24m)
  tab = open_bay()
  begins_with_sand = each(false, true)
  for first in Step.all {
    for second in Step.all.filter(step => step != first) {
      tab.click(if begins_with_sand { "Sand" } else { "Hand" })
      tab.click("New night")
      pass_time(tab, 50ms)

      var holds_sand = begins_with_sand, has_bar = false
      for step in Step.all.sorted_by(step => (step != first, step != second)) {
        match step {
          :stroke => {
            stroke_across_the_mouth(tab)
            has_bar = holds_sand
          }
          :change_tool => {
            holds_sand = not holds_sand
            tab.click(if holds_sand { "Sand" } else { "Hand" })
          }
          :new_night => {
            tab.click("New night")
            has_bar = false
          }
        }
      }

      expect (first, second, is_inlet_closed(tab)) == (first, second, has_bar)
    }
  }
}
