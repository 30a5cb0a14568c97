// What the screens show, copy and export once there are links and pins.
import json
import test_tabs { css }
import ./helpers {
  EvenRuler, cast, exported_rows, home, lines_on, map, map_needs_tom, open_programs, open_save,
  program_with, tom, whole_home,
}
import ./rules/phrase { Span }
import ./rules/ties { Pin }
import ./state/ruler { Ruler }

with test_tabs, Ruler = EvenRuler {}

const cast_on_tile = Pin { phrase: cast, screen: :amber, setting: :shown }

test "a link holds on every screen and a pin on one, in what's shown, copied and exported" {
  tab = open_programs([program_with(home, [map_needs_tom], [cast_on_tile])], 616)
  (tile, banner) =
    ("Mara comes home. Starring Ann Lee.", "Mara comes home. Tom is gone. He left a map.")
  expect lines_on(tab, "Tile") == [tile] and lines_on(tab, "Banner") == [banner]
  tab.click("Copy the text of Tile")
  expect tab.copied() == tile
  expect exported_rows(tab).map(row => row.text) == [tile, banner, banner]
}

test "a box that can't hold its pins is reported, and asks for the least that would" {
  tab = open_programs([program_with(home, [map_needs_tom], [cast_on_tile])], 475)
  expect tab.texts(css(".report")) == ["The required text doesn't fit."]
  expect tab.texts(css(".remedies button")) == ["2 lines", "476 px", "Clear its pins"]
  expect tab.is_disabled("Copy the text of Tile")
  expect exported_rows(tab).map(row => row.fits) == ["no", "yes", "yes"]
}

test "a box whose pins conflict says so, and offers no sizes" {
  pins = [
    Pin { phrase: tom, screen: :amber, setting: :dropped },
    Pin { phrase: map, screen: :amber, setting: :shown },
  ]
  tab = open_programs([program_with("Go."), program_with(home, [map_needs_tom], pins)], 1800)

  // The spreadsheet has each program's own pins, whichever is open.
  expect exported_rows(tab).map(row => (row.fits, row.text))[2..5]
    == [("yes", "Go."), ("no", ""), ("yes", whole_home)]
  tab.press_in(css("[role=tab][aria-selected=true]"), "right")
  expect tab.texts(css(".report")) == ["Its pins conflict, so no size would do."]
  expect tab.is_visible("Tile (pins conflict)") and tab.is_disabled("Copy the text of Tile")
  expect tab.texts(css(".remedies button")) == ["Clear its pins"]
}

test "a box that its pins leave blank says so" {
  pin = Pin { phrase: Span { from: 0, to: 1 }, screen: :amber, setting: :dropped }
  tab = open_programs([program_with("[3 Spoiler].", pins: [pin])], 1800)
  expect tab.texts(css(".report")) == ["Nothing that its pins allow fits, so this is blank."]
}

// This is a save as the page wrote it before there were links or pins, with `more` in its program.
fn old_save(more: Str = "") -> Text {
  `{"programs":[{"title":"","artwork":"curtain","text":"Go far away.","phrases":[`
    + `{"span":{"from":1,"to":2},"is_optional":true,"wordings":[],"importance":"minor"},`
    + `{"span":{"from":2,"to":3},"is_optional":true,"wordings":[],"importance":"vital"}]`
    + more
    + `}],"open":0,"typeface":"sans","screens":[`
    + `{"color":"amber","name":"Tile","layout":"tile","width":112,"lines":1,"type_size":28}]}`
}

fn link_between(phrase: Int, needed: Int) -> Text {
  json.fill(
    `{"phrase":{"from":?,"to":?},"needed":{"from":?,"to":?}}`,
    phrase,
    phrase + 1,
    needed,
    needed + 1,
  )
}

fn save_with(links: [Text]) -> Text { old_save(`,"ties":{"links":[` + links.join(",") + `]}`) }

test "older work opens with the version that it had" {
  expect lines_on(open_save(old_save()), "Tile") == ["Go away."]
}

test "older work has no character limit" {
  expect open_save(old_save()).texts(css(".score span"))[1] == "8 characters"
}

test "a save is refused just when its limit isn't a whole number from 1 to 2000" {
  limit = each("0", "1", "2000", "2001", "12.5")
  tab = open_save(old_save().replace(`"lines":1`, `"lines":1,"limit":` + limit))
  expect tab.is_visible("Your saved work couldn't be read, so these are the samples.")
    == (limit is not "1" | "2000")
}

test "a save's link is obeyed, and left out if it names no phrase" {
  (needed, version) = each((1, "Go far."), (0, "Go away."), (70, "Go away."))
  expect lines_on(open_save(save_with([link_between(2, needed)])), "Tile") == [version]
}

test "a save is refused if it has nine links, or a phrase that needs itself" {
  links = each(List.filled_by(9, it => link_between(it, 10)), List.filled(1, link_between(1, 1)))
  expect open_save(save_with(links))
    .is_visible("Your saved work couldn't be read, so these are the samples.")
}
