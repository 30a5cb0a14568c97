import test_tabs { css, open_tab }
import ./helpers { EvenRuler, lines_on, select, start_with }
import ./state/ruler { Ruler }

with test_tabs, Ruler = EvenRuler {}

test "a box that's too small offers the least that would do" {
  tab = start_with(
    "Mara, a retired café detective, returns to the island that she once swore to forget."
  )
  tab.click("Give Tile 4 lines")
  expect lines_on(tab, "Tile").size == 4
  tab.click("Undo")

  // The first line has 31 characters of 14 pixels each.
  tab.click("Widen Tile to 434 px")
  expect lines_on(tab, "Tile") == [
    "Mara, a retired café detective,",
    "returns to the island that she",
    "once swore to forget.",
  ]
}

test "more lines aren't offered for a word that's too wide" {
  tab = start_with("x".repeat(30))
  expect tab.texts(css(".remedies button")) == ["420 px"]
}

test "a screen that's left with no words says so" {
  tab = start_with("x".repeat(30))
  select(tab, "x")
  tab.click("Make optional")
  expect tab.texts(css(".report")) == ["Nothing fits, so this is blank."]
}
