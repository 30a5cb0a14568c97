// What the screens show, copy and export once there are links and pins.
import test_tabs { css }
import ./helpers {
  EvenRuler, cast, exported_rows, home, lines_on, map, map_needs_tom, open_programs, program_with,
  tom, whole_home,
}
import ./rules/phrase { Span }
import ./rules/ties { Pin }
import ./state/ruler { Ruler }

with test_tabs, Ruler = EvenRuler {}

const cast_on_tile = Pin { phrase: cast, screen: :amber, setting: :shown }

test "a link holds on every screen and a pin on one, in what's shown, copied and exported" {
  tab = open_programs([program_with(home, [map_needs_tom], [cast_on_tile])], 616)
  (tile, banner) =
    ("Mara comes home. Starring Ann Lee.", "Mara comes home. Tom is gone. He left a map.")
  expect lines_on(tab, "Tile") == [tile] and lines_on(tab, "Banner") == [banner]
  tab.click("Copy the text of Tile")
  expect tab.copied() == tile
  expect exported_rows(tab).map(row => row.text) == [tile, banner, banner]
}

test "a box that can't hold its pins is reported, and asks for the least that would" {
  tab = open_programs([program_with(home, [map_needs_tom], [cast_on_tile])], 475)
  expect tab.texts(css(".report")) == ["The required text doesn't fit."]
  expect tab.texts(css(".remedies button")) == ["2 lines", "476 px", "Clear its pins"]
  expect tab.is_disabled("Copy the text of Tile")
  expect exported_rows(tab).map(row => row.fits) == ["no", "yes", "yes"]
}

test "a box whose pins conflict says so, and offers no sizes" {
  pins = [
    Pin { phrase: tom, screen: :amber, setting: :dropped },
    Pin { phrase: map, screen: :amber, setting: :shown },
  ]
  tab = open_programs([program_with("Go."), program_with(home, [map_needs_tom], pins)], 1800)

  // The spreadsheet has each program's own pins, whichever is open.
  expect exported_rows(tab).map(row => (row.fits, row.text))[2..5]
    == [("yes", "Go."), ("no", ""), ("yes", whole_home)]
  tab.press_in(css("[role=tab][aria-selected=true]"), "right")
  expect tab.texts(css(".report")) == ["Its pins conflict, so no size would do."]
  expect tab.is_visible("Tile (pins conflict)") and tab.is_disabled("Copy the text of Tile")
  expect tab.texts(css(".remedies button")) == ["Clear its pins"]
}

test "a box that its pins leave blank says so" {
  pin = Pin { phrase: Span { from: 0, to: 1 }, screen: :amber, setting: :dropped }
  tab = open_programs([program_with("[3 Spoiler].", pins: [pin])], 1800)
  expect tab.texts(css(".report")) == ["Nothing that its pins allow fits, so this is blank."]
}
