import test_tabs { css }
import ./helpers { EvenRuler, lines_on, select, start_with, underlined }
import ./state/ruler { Ruler }

with test_tabs, Ruler = EvenRuler {}

// This takes four of the tile's lines, and three without either of its long phrases.
const story = "Mara, a retired café detective, returns to the island that she once swore to forget."

test "making a phrase optional lets the text fit the tile" {
  tab = start_with(story)
  expect lines_on(tab, "Tile") == [] and tab.is_disabled("Make optional")

  // A selection is widened to whole words.
  select(tab, "a retired café det")
  tab.click("Make optional")
  expect lines_on(tab, "Tile")
    == ["Mara returns to the island", "that she once swore to", "forget."]
  expect underlined(tab, "amber", "dropped") == ["a retired café detective"]
  expect underlined(tab, "rose", "kept") == ["a retired café detective"]
  expect tab.is_disabled("Make optional")
}

test "a selection that's half in a phrase is refused, and one inside it is nested" {
  tab = start_with(story)
  select(tab, "a retired café detective")
  tab.click("Make optional")
  select(tab, "detective, returns")
  expect tab.is_disabled("Make optional") and tab.is_disabled("Give a shorter wording")
  expect tab.is_visible("Select all or none of “a retired café detective”.")

  select(tab, "café")
  tab.click("Make optional")
  expect tab.texts(css(".run")) == ["a retired", "café", "detective"]
  expect tab.texts(css(".run.current")) == ["café"]
  expect tab.texts(css(".ink-aqua .line .current")) == ["café"]
}

test "punctuation alone can't be marked" {
  tab = start_with("Mara, go.")
  select(tab, ", ")
  expect tab.is_disabled("Make optional")
}
