// These use the browser's real measurements.
import test_tabs { BrowserTab, css, open_tab, role }
import ./helpers

with test_tabs

fn expect_lines_inside_boxes(tab: BrowserTab) {
  for color in ["amber", "rose", "aqua"] {
    box = tab.bounding_box(css("#box-{color}"))
    for line in tab.bounding_boxes(css("#box-{color} .line")) {
      // The browser rounds each word's edges to a 64th of a pixel.
      expect line.x + line.width <= box.x + box.width + 0.25
      expect line.y + line.height <= box.y + box.height + 0.25
    }
  }
}

test "every line that's drawn is inside its box, in every typeface" {
  set_time_limit(120s)
  tab = open_tab("/")
  tab.resize(each(390, 1440), 900)
  for title in ["The Salt Line", "Low Orbit", "The Long Dry"] {
    tab.click(role(:tab, title))
    for typeface in ["Condensed", "Wide", "Serif", "Sans serif"] {
      tab.type("Typeface", typeface)
      expect_lines_inside_boxes(tab)
    }
  }
}

test "text is measured by its letters, and not counted" {
  tab = helpers.start_with("i".repeat(40))
  expect helpers.lines_on(tab, "Tile").size == 1
  tab.type("Description", "W".repeat(20))
  expect helpers.lines_on(tab, "Tile") == []
}

test "the page fits a phone" {
  tab = open_tab("/")
  tab.resize(390, 800)
  expect not tab.overflows_horizontally(css("html"))
  tab.click("from a North Sea lighthouse")
  expect not tab.overflows_horizontally(css("html"))
}

test "a click on an underlined word picks its phrase, on any line" {
  tab = open_tab("/")
  tab.resize(each(390, 1280), 1400)
  for words in ["estranged", "Voss", "retired"] {
    (field, run) = (tab.bounding_box("Description"), tab.bounding_box(css(".run", text: words)))
    tab.point_at("Description", run.x + run.width / 2.0 - field.x, run.y + 12.0 - field.y)
    tab.pointer_down()
    tab.pointer_up()
    expect tab.texts(css(".quote")) == ["“{words}”"]
  }
}

test "nothing that a person does at random breaks the page" {
  set_time_limit(120s)
  open_tab("/").run_random_steps(80)
}
