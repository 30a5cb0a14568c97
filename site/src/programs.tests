import test_tabs { css, open_tab, role }
import ./helpers { EvenRuler, lines_on, select }
import ./state/ruler { Ruler }

with test_tabs, Ruler = EvenRuler {}

test "a new program starts blank, and leaves the others as they were" {
  tab = open_tab("/")
  tab.click("New program")
  expect tab.is_focused("Title") and tab.count(css(".line, .report")) == 0
  tab.type("Title", "Night Bus")
  tab.type("Description", "It never stops.")
  expect tab.texts(css(".scene .title")) == ["Night Bus", "Night Bus", "Night Bus"]

  tab.click(role(:tab, "The Salt Line"))
  expect lines_on(tab, "Tile")[0] == "When her brother vanishes,"
  tab.click(role(:tab, "Night Bus"))
  expect lines_on(tab, "Tile") == ["It never stops."]
}

test "deleting every program leaves a blank one, and can be undone" {
  tab = open_tab("/")
  for _ in 0..3 {
    tab.click("Artwork and more")
    tab.click("Delete this program")
  }

  expect tab.texts(role(:tab)) == ["Untitled"]
  tab.click("Undo")
  expect tab.texts(role(:tab)) == ["The Long Dry"]
}

test "a phrase isn't carried over to the same words of another program" {
  tab = open_tab("/")
  for title in ["Low Orbit", "The Long Dry"] {
    tab.click(role(:tab, title))
    tab.type("Description", "Go now.")
    select(tab, "now")
    tab.click("Make optional")
  }

  expect tab.texts(css(".quote")) == ["“now”"]
  tab.click(role(:tab, "Low Orbit"))
  expect tab.texts(css(".quote")) == []
}

test "artwork is chosen for just the open program" {
  tab = open_tab("/")
  tab.click(role(:tab, "Low Orbit"))
  tab.click("Artwork and more")
  tab.click("Artwork: dunes")
  expect tab.count(css(".art.art-dunes")) == 3
  tab.click(role(:tab, "The Salt Line"))
  expect tab.count(css(".art.art-lighthouse")) == 3
}
