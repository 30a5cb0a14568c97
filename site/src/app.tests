import test_tabs { css, open_tab }
import ./helpers { EvenRuler, lines_on, underlined }

with test_tabs, Ruler = EvenRuler {}

test "each screen shows its own version of the sample" {
  tab = open_tab("/")
  expect lines_on(tab, "Tile")
    == ["When her brother vanishes,", "Mara, an ex-cop, goes home.", "She finds a town of liars."]

  // That's 48 for "an ex-cop", 24 for "goes home", 80 for the second sentence and 24 for its end.
  expect tab.texts(css(".ink-amber .score span")) == ["176 of 380 points", "81 characters"]
}

test "the underlines say what the tile does with each phrase" {
  tab = open_tab("/")
  expect underlined(tab, "amber", "kept") == [", she finds"]
  expect underlined(tab, "amber", "shortened") == [
    "a",
    "detective",
    "returns to the island she swore to forget",
    "a town",
    "where everyone tells the same lie",
  ]
  expect underlined(tab, "amber", "dropped")[..3]
    == ["estranged", "from a North Sea lighthouse", "Voss"]
  expect underlined(tab, "aqua", "dropped") == []
}

test "typing changes every screen, and the phrases stay on their words" {
  tab = open_tab("/")
  tab.press_in("Description", "ctrl+home")
  for key in ["delete", "delete", "delete", "delete", "A", "s"] { tab.press(key) }
  expect lines_on(tab, "Details")[0] == "As her estranged brother vanishes from a North Sea"
  expect underlined(tab, "aqua", "kept")[0] == "estranged"
}

test "a box that can't hold the required text is reported, and shows none of it" {
  tab = open_tab("/")
  tab.type("Description", "Supercalifragilisticexpialidocious.")
  expect lines_on(tab, "Tile") == []
  expect tab.texts(css(".report")) == ["The required text doesn't fit."]
  expect tab.is_visible("Tile (too small)")
  expect lines_on(tab, "Banner") == ["Supercalifragilisticexpialidocious."]
}

test "the table accounts for each of the tile's points, and opens a phrase" {
  tab = open_tab("/")
  expect tab.count(css(".ledger .phrase")) == 13
  expect tab.texts(css(".outcome.ink-amber")).filter(it => it != "Dropped")
    == ["“an ex-cop” +48", "“goes home” +24", "Kept +80", "“a town of liars” +24"]
  expect tab.texts(css(".ledger tr", showing: "North Sea"))
    == ["from a North Sea lighthouse ★★ Dropped “at sea” +12 Kept +20"]
  tab.click("from a North Sea lighthouse")
  expect tab.value("Wording 1") == "at sea"
}

test "a screen's meter shows its share of the points" {
  tab = open_tab("/")
  whole = tab.bounding_box(css(".ink-amber .meter")).width
  filled = tab.bounding_box(css(".ink-amber .meter > div")).width

  // The tile has 176 of the 380 points.
  expect (100.0 * filled / whole).round() == 46.0
}
