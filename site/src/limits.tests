// The cases that character limits were specified by. Every character is 14 px wide.
import test_tabs { BrowserTab, css, open_tab }
import ./helpers {
  EvenRuler, cast, exported, exported_rows, home, lines_on, map, map_needs_tom, open_elsewhere,
  open_programs, program_with, select, tom, whole_home,
}
import ./rules/ties { Pin }
import ./state/ruler { Ruler }

with test_tabs, Ruler = EvenRuler {}

fn count_under(tab: BrowserTab, screen: Str) -> Text? {
  tab.texts(css("article[aria-label='{screen}'] .score span")).last()
}

test "a screen shows, copies and exports the best version within its limit, and no other screen does" {
  set_time_limit(120s)
  (limit, text, count) = each(
    (79, whole_home, 79),
    (78, "Mara comes home. Tom is gone. He left a map. Starring Ann Lee.", 62),
    (44, "Mara comes home. Tom is gone. He left a map.", 44),
    (43, "Mara comes home. He left a map.", 31),
  )
  tab = open_programs([program_with(home)], 1800, limit)
  expect lines_on(tab, "Tile") == [text]
  expect count_under(tab, "Tile") == "{count} of {limit} characters"
  expect lines_on(tab, "Banner") == [whole_home] and count_under(tab, "Banner") == "79 characters"
  tab.click("Copy the text of Tile")
  expect tab.copied() == text
  expect exported_rows(tab).map(row => row.text) == [text, whole_home, whole_home]
}

test "README.md's example runs as it's shown" {
  set_time_limit(120s)
  description = "Mara, a retired detective, returns to the island."
  tab = open_tab("/")
  tab.click("New program")
  tab.paste("Description", description)
  select(tab, "a retired detective")
  tab.click("Make optional")
  tab.click("Add a shorter wording")
  tab.type("Wording 1", "a cop")

  tab.click("Set up Details")
  enter_limit(tab, "40")
  expect lines_on(tab, "Details") == ["Mara, a cop, returns to the island."]
  expect tab.texts(css(".ink-aqua .score span")) == ["25 of 40 points", "35 of 40 characters"]
  expect lines_on(tab, "Banner") == [description]
  enter_limit(tab, "34")
  expect lines_on(tab, "Details") == ["Mara returns to the island."]
  expect lines_on(tab, "Banner") == [description]
  enter_limit(tab, "26")
  expect tab.texts(css(".report")) == ["The required text doesn't fit its 26-character limit."]
  expect tab.texts(css(".remedies button")) == ["27 characters"]
  expect lines_on(tab, "Banner") == [description]

  tab.press("escape")
  tab.click("Allow Details 27 characters")
  tab.click("Copy the text of Details")
  expect tab.copied() == "Mara returns to the island."
}

test "a version has to fit its box as well as its limit" {
  tab = open_programs([program_with(home)], 490, limit: 100)
  expect lines_on(tab, "Tile") == ["Mara comes home. He left a map."]
  expect count_under(tab, "Tile") == "31 of 100 characters"
}

test "the spreadsheet's last column has the limit in every program, and its ' isn't counted" {
  tab = open_programs(
    [program_with("Go."), program_with("@home [1 again]"), program_with(home)],
    1800,
    limit: 5,
  )
  expect exported(tab).lines()[0].ends_with(",Fits,Text,Character limit")
  rows = exported_rows(tab)
  expect rows.map(row => row.limit) == ["5", "", "", "5", "", "", "5", "", ""]
  expect [0, 3, 6].map(at => (rows[at].fits, rows[at].text)).list()
    == [("yes", "Go."), ("yes", "'@home"), ("no", "")]
}

test "a box that its limit leaves blank says so" {
  tab = open_programs([program_with("[3 Spoiler].")], 1800, limit: 7)
  expect tab.texts(css(".report")) == ["Nothing fits, so this is blank."]
  expect count_under(tab, "Tile") == "0 of 7 characters" and exported_rows(tab)[0].fits == "no"
}

const within_44 = "Mara comes home. Tom is gone. He left a map."

fn enter_limit(tab: BrowserTab, entry: Str) {
  tab.type("Character limit", entry)
  tab.press("enter")
}

test "an entry that isn't a whole number from 1 to 2000 leaves the limit as it was" {
  set_time_limit(120s)
  tab = open_programs([program_with(home)], 1800)
  tab.click("Set up Tile")
  expect tab.value("Character limit") == ""
  enter_limit(tab, "44")
  for entry in ["0", "2001", "12.5", "-", "e", "1e2"] {
    enter_limit(tab, entry)
    expect tab.value("Character limit") == "44"
      and count_under(tab, "Tile") == "44 of 44 characters"
  }

  // None of those was a step.
  tab.click("Undo")
  expect count_under(tab, "Tile") == "79 characters" and tab.is_disabled("Undo")
}

test "emptying the field lifts the limit, Undo brings it back, and a new screen has none" {
  set_time_limit(120s)
  tab = open_programs([program_with(home)], 1800, limit: 44)
  tab.click("Set up Tile")
  enter_limit(tab, "")
  expect lines_on(tab, "Tile") == [whole_home] and count_under(tab, "Tile") == "79 characters"
  tab.click("Undo")
  expect lines_on(tab, "Tile") == [within_44]
  tab.click("Set up Tile")
  expect tab.value("Character limit") == "44"

  // The new screen has the color of the one that had a limit.
  tab.click("Remove this screen")
  tab.click("Add a screen")
  expect tab.value("Character limit") == "" and count_under(tab, "Screen 1") == "79 characters"
}

test "a limit survives a reload and the workspace file" {
  set_time_limit(120s)
  tab = open_programs([program_with(home)], 1800)
  tab.click("Set up Tile")
  enter_limit(tab, "44")
  tab.reload()
  expect count_under(tab, "Tile") == "44 of 44 characters"

  office = open_elsewhere(tab)
  expect lines_on(office, "Tile") == [within_44]
  expect count_under(office, "Tile") == "44 of 44 characters"
  expect count_under(office, "Banner") == "79 characters"
}

test "the field works by keyboard in a window 390 px wide" {
  set_time_limit(120s)
  tab = open_programs([program_with(home)], 1800)
  tab.resize(390, 800)
  tab.press_in("Set up Tile", "enter")
  tab.press_in("Type (px)", "tab")
  expect tab.is_focused("Character limit")
  field = tab.bounding_box("Character limit")
  expect 0.0 <= field.x and field.x + field.width <= 390.0 and field.y + field.height <= 800.0
  for key in ["2", "0", "0", "0", "enter"] { tab.press(key) }
  expect count_under(tab, "Tile") == "79 of 2000 characters"
  expect not tab.overflows_horizontally(css("html"))
}

test "a box that its limit leaves with no version is reported, and offers the least that would do" {
  set_time_limit(120s)
  tab = open_programs([program_with(home)], 1800, limit: 15)
  expect tab.texts(css(".report")) == ["The required text doesn't fit its 15-character limit."]
  expect tab.is_visible("Tile (over its limit)") and tab.is_disabled("Copy the text of Tile")
  row = exported_rows(tab)[0]
  expect (row.fits, row.text, row.limit) == ("no", "", "15")
  expect tab.texts(css(".remedies button")) == ["16 characters"]

  tab.press_in("Allow Tile 16 characters", "enter")
  expect lines_on(tab, "Tile") == ["Mara comes home."]
  expect count_under(tab, "Tile") == "16 of 16 characters"
  tab.press("ctrl+z")
  tab.click("Set up Tile")
  expect tab.value("Character limit") == "15" and tab.is_disabled("Undo")
}

test "a box whose pins are over its limit offers a higher one, and to clear them" {
  pin = Pin { phrase: cast, screen: :amber, setting: :shown }
  tab = open_programs([program_with(home, [map_needs_tom], [pin])], 1800, limit: 33)
  expect tab.texts(css(".remedies button")) == ["34 characters", "Clear its pins"]
  tab.click("Clear its pins: Tile")
  expect lines_on(tab, "Tile") == ["Mara comes home. Tom is gone."]
}

test "pins that conflict are reported ahead of a limit that's too low" {
  set_time_limit(120s)
  pins = [
    Pin { phrase: map, screen: :amber, setting: :shown },
    Pin { phrase: tom, screen: :amber, setting: :dropped },
  ]
  tab = open_programs([program_with(home, [map_needs_tom], pins)], 1800, limit: 5)
  tab.click("Set up Details")
  enter_limit(tab, "5")
  expect tab.texts(css(".ink-amber .report")) == ["Its pins conflict, so no size would do."]
  expect tab.texts(css(".ink-amber .remedies")) == ["Clear its pins"]
  expect tab.texts(css(".ink-aqua .remedies button")) == ["16 characters"]
  expect tab.texts(css("[aria-label='Underline colors'] li"))
    == ["Tile (pins conflict)", "Banner", "Details (over its limit)"]
}

test "a box that's too small and has too low a limit says that it needs both raised" {
  tab = open_programs([program_with(home)], 223, limit: 15)
  expect tab.texts(css(".ink-amber .remedies")) == ["It needs a larger box and a higher limit."]
  expect tab.is_visible("Tile (too small)")
}

test "a limit that comes in the middle of a drag holds at once, and after the edge is let go" {
  set_time_limit(120s)
  tab = open_programs([program_with(home)], 1800, limit: 44)
  tab.click("Set up Tile")
  enter_limit(tab, "")
  tab.press("escape")
  tab.hover("Width of Tile")
  tab.pointer_down()
  tab.point_at(css("#box-amber"), 600.0, 10.0)
  sizes = tab.texts(css(".ink-amber .size"))
  expect sizes != ["1800 px × 1 line"] and lines_on(tab, "Tile") == [whole_home]
  tab.press("ctrl+z")
  expect lines_on(tab, "Tile") == [within_44]
  tab.pointer_up()
  expect lines_on(tab, "Tile") == [within_44] and tab.texts(css(".ink-amber .size")) == sizes
}

test "a limit that's typed is kept when the writer goes straight to dragging the box" {
  set_time_limit(120s)
  tab = open_programs([program_with(home)], 1800)
  tab.click("Set up Tile")
  tab.type("Character limit", "44")
  tab.point_at("Lines of Tile", 10.0, 10.0)
  tab.pointer_down()
  tab.point_at(css("#box-amber"), 10.0, 40.0)
  tab.pointer_up()
  expect tab.texts(css(".ink-amber .size")) == ["1800 px × 2 lines"]
  expect count_under(tab, "Tile") == "44 of 44 characters"
}
