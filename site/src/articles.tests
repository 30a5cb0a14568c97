// The switch that says whether "a" and "an" are mended.
import json
import test_tabs { BrowserTab, css, role }
import ./helpers { EvenRuler, exported, lines_on, open_elsewhere, open_save, program_with, select }
import ./rules/screen { Screen }
import ./rules/workspace { Program, Workspace }
import ./state/ruler { Ruler }

with test_tabs, Ruler = EvenRuler {}

// The tile holds 24 characters, and the chip 19.
fn open_two_programs() -> BrowserTab {
  var work = Workspace([
    Program { ..program_with("Ana viaja a [3 la bella] Italia."), title: "Viaje" },
    Program { ..program_with("A [3 retired] astronaut returns."), title: "Orbit" },
  ])
  work.set_screen(Screen { ..work.screens[0], width: 336, lines: 1 })
  work.set_screen(Screen { ..work.screens[0], color: :rose, name: "Chip", width: 266 })
  work.remove_screen(:aqua)
  open_save(json.encode(work))
}

test "with the switch off, the word stays as it was typed, also after a reload" {
  tab = open_two_programs()
  expect lines_on(tab, "Tile") == ["Ana viaja an Italia."]
  tab.click("Mend a and an")
  expect lines_on(tab, "Tile") == ["Ana viaja a Italia."]
  tab.reload()
  expect lines_on(tab, "Tile") == ["Ana viaja a Italia."] and not tab.is_checked("Mend a and an")
  tab.click("la bella")
  expect tab.texts(css(".excerpt")) == ["Ana viaja a Italia."]
}

test "a box is fitted to the word that's shown, and the switch is a step to undo" {
  tab = open_two_programs()
  tab.click("Mend a and an")
  expect lines_on(tab, "Chip") == ["Ana viaja a Italia."]
  tab.click("Undo")
  expect lines_on(tab, "Chip") == [] and tab.is_checked("Mend a and an")
  tab.click("Redo")
  select(tab, "n")
  tab.press("d")
  expect lines_on(tab, "Chip") == ["Ada viaja a Italia."] and not tab.is_checked("Mend a and an")
}

test "each program has its own switch, which Copy and the spreadsheet follow" {
  tab = open_two_programs()
  tab.click("Mend a and an")
  tab.click("Copy the text of Tile")
  expect tab.copied() == "Ana viaja a Italia."
  tab.click(role(:tab, "Orbit"))
  expect tab.is_checked("Mend a and an")
  expect exported(tab).lines()[1..] == [
    "Viaje,Tile,336,1,28,yes,Ana viaja a Italia.,",
    "Viaje,Chip,266,1,28,yes,Ana viaja a Italia.,",
    "Orbit,Tile,336,1,28,yes,An astronaut returns.,",
    "Orbit,Chip,266,1,28,no,,",
  ]
}

test "the switch travels in the workspace file, and is on for a new program" {
  home = open_two_programs()
  home.click("Mend a and an")
  office = open_elsewhere(home)
  expect lines_on(office, "Tile") == ["Ana viaja a Italia."]
  office.click("New program")
  expect office.is_checked("Mend a and an")
}
