// These look at how Chromium lays out the table of points.
import test_tabs { BrowserTab, css, open_tab }

with test_tabs

// The table only draws the rows that are in view.
const window_height = 6000

fn expect_readable(tab: BrowserTab, phrases: Int, screens: Int) {
  expect tab.count(css(".ledger .outcome")) == phrases * screens
  expect not tab.overflows_horizontally(css(".ledger :is(td, td *, th, th *)"))
  expect not tab.overflows_horizontally(css("html"))
  for content in [".outcome", ".phrase"] {
    cells = tab.bounding_boxes(css(".ledger td:has({content})"))
    for index, inner in tab.bounding_boxes(css(".ledger {content}")) {
      cell = cells[index]
      expect cell.x <= inner.x and inner.x + inner.width <= cell.x + cell.width + 0.5
      expect cell.y <= inner.y and inner.y + inner.height <= cell.y + cell.height + 0.5
    }
  }
}

test "each of the sample's answers can be read in full, with three screens and with six" {
  set_time_limit(120s)
  tab = open_tab("/")
  for screens in [3, 6] {
    while tab.count(css(".monitor")) < screens { tab.click("Add a screen") }
    for width in [1440, 920, 390] {
      tab.resize(width, window_height)
      expect_readable(tab, 13, screens)
    }
  }
}
