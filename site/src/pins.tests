import test_tabs { BrowserTab, css, open_tab }
import ./helpers {
  EvenRuler, brother, cast, home, inspect, lines_on, map_needs_tom, open_elsewhere, open_programs,
  program_with, saved_ties, whole_home,
}
import ./rules/ties { Pin }
import ./state/ruler { Ruler }

with test_tabs, Ruler = EvenRuler {}

fn pin(tab: BrowserTab, phrase: Str, screen: Str, choice: Str) {
  inspect(tab, phrase)
  tab.type("Pin on {screen}", choice)
}

// The choice that each screen's field shows.
fn chosen(tab: BrowserTab) -> List<Text> { tab.texts(css(".pins option:checked")) }

fn offered(tab: BrowserTab) -> List<Text> { tab.texts(css(".pins .ink-amber option")) }

test "a phrase is pinned on one screen by keyboard, and Automatic frees it" {
  set_time_limit(120s)
  tab = open_programs([program_with(home, [map_needs_tom])], 616)
  unpinned: List<Text> = ["Mara comes home. Tom is gone. He left a map."]
  inspect(tab, "Starring Ann Lee")
  tab.press_in("Pin on Tile", "down")
  expect chosen(tab) == ["Shown", "Automatic", "Automatic"]
  expect lines_on(tab, "Tile") == ["Mara comes home. Starring Ann Lee."]
  expect lines_on(tab, "Banner") == unpinned

  inspect(tab, brother)
  expect chosen(tab) == ["Automatic", "Automatic", "Automatic"]
  expect offered(tab) == ["Automatic", "Shown", "Kept", "“Tom is gone”", "Dropped"]
  pin(tab, "Starring Ann Lee", "Tile", "Automatic")
  expect lines_on(tab, "Tile") == unpinned and saved_ties(tab).pins == []
}

test "a conflict's button clears that screen's pins in this program, in one step" {
  set_time_limit(120s)
  other = program_with(home, pins: [Pin { phrase: cast, screen: :amber, setting: :dropped }])
  tab = open_programs([program_with(home, [map_needs_tom]), other], 1800)
  without_cast: List<Text> = ["Mara comes home. {brother}. He left a map."]
  pin(tab, "Starring Ann Lee", "Banner", "Dropped")
  pin(tab, brother, "Tile", "Dropped")
  expect lines_on(tab, "Tile") == ["Mara comes home. Starring Ann Lee."]
  pin(tab, "He left a map", "Tile", "Shown")
  expect tab.is_visible("Tile (pins conflict)")
  pins = saved_ties(tab).pins

  tab.press_in("Clear its pins: Tile", "enter")
  expect lines_on(tab, "Tile") == [whole_home] and lines_on(tab, "Banner") == without_cast
  tab.press("ctrl+z")
  expect saved_ties(tab).pins == pins and pins.size == 3
  tab.click("Redo")
  tab.press_in(css("[role=tab][aria-selected=true]"), "right")
  expect lines_on(tab, "Tile") == without_cast
}

test "a pin stays on its wording through edits, a reload, the file, and its screen's return" {
  set_time_limit(120s)
  tab = open_programs([program_with(home)], 1800)
  inspect(tab, brother)
  tab.click("Add a shorter wording")
  expect offered(tab)[3..5] == ["“Tom is gone”", "Blank wording 2"]
  tab.type("Wording 2", "Tom is lost")
  tab.type("Pin on Tile", "“Tom is lost”")
  tab.click("Remove wording 1")
  expect chosen(tab)[0] == "“Tom is lost”"
  tab.press_in("Description", "ctrl+home")
  for key in ["A", "t", "space", "l", "a", "s", "t", "space"] { tab.press(key) }
  pinned: List<Text> = ["At last Mara comes home. Tom is lost. He left a map. Starring Ann Lee."]
  expect lines_on(tab, "Tile") == pinned
  tab.reload()
  expect lines_on(tab, "Tile") == pinned

  expect lines_on(open_elsewhere(tab), "Tile") == pinned

  tab.click("Set up Tile")
  tab.click("Remove this screen")
  tab.click("Add a screen")
  tab.press("escape")
  expect saved_ties(tab).pins == []
  for _ in 0..2 { tab.click("Undo") }
  expect lines_on(tab, "Tile") == pinned
}

test "a phrase that may no longer be dropped loses its Dropped pins, and one Undo brings both back" {
  set_time_limit(120s)
  tab = open_programs([program_with(home)], 1800)
  pin(tab, "Starring Ann Lee", "Tile", "Dropped")
  tab.type("Pin on Banner", "Kept")
  tab.click("May be dropped")
  expect chosen(tab) == ["Automatic", "Kept", "Automatic"] and lines_on(tab, "Tile") == [whole_home]
  expect offered(tab) == ["Automatic", "Shown", "Kept"]

  tab.click("Undo")
  expect chosen(tab) == ["Dropped", "Kept", "Automatic"] and tab.is_checked("May be dropped")

  // Allowing it again doesn't bring the pin back.
  for _ in 0..2 { tab.click("May be dropped") }
  expect chosen(tab) == ["Automatic", "Kept", "Automatic"]
}

test "each field still shows its pin as wordings come and go, and on coming back to the phrase" {
  set_time_limit(120s)
  tab = open_programs([program_with(home)], 1800)
  pin(tab, brother, "Tile", "Dropped")
  tab.type("Pin on Banner", "“Tom is gone”")
  tab.click("Add a shorter wording")
  expect chosen(tab) == ["Dropped", "“Tom is gone”", "Automatic"]
  inspect(tab, "Starring Ann Lee")
  inspect(tab, brother)
  expect chosen(tab) == ["Dropped", "“Tom is gone”", "Automatic"]
  tab.click("Remove wording 1")
  expect chosen(tab) == ["Dropped", "Automatic", "Automatic"]
  tab.click("Undo")
  expect chosen(tab) == ["Dropped", "“Tom is gone”", "Automatic"]
}

test "a pin from another tab shows here, and isn't lost by typing here" {
  set_time_limit(120s)
  first = open_programs([program_with(home)], 1800)
  first.press_in("Description", "ctrl+home")
  first.press("O")
  pin(open_tab("/"), "Starring Ann Lee", "Tile", "Dropped")
  test_tabs.wait(1s)
  first.press("space")
  expect lines_on(first, "Tile") == ["O Mara comes home. {brother}. He left a map."]
}
