// Helpers for tests that open the page. Places are in the chart's cells.
import test_tabs { BrowserTab, css, open_blank_tab, wait }

const pixels_per_cell = 2.5

pub data Color { red: Int, green: Int, blue: Int }

pub fn open_bay() -> BrowserTab {
  tab = open_blank_tab()
  tab.add_gpu()
  tab.resize(960, 540)
  tab.visit("/")
  wait(100ms)
  tab
}

pub fn color_at(tab: BrowserTab, x: F64, y: F64) -> Color {
  seen = tab.color_at(css("canvas"), x * pixels_per_cell, y * pixels_per_cell)
  Color { red: seen.r, green: seen.g, blue: seen.b }
}
