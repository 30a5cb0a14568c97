import test_tabs { css, role }
import ./helpers { EvenRuler, exported, lines_on, open_elsewhere, open_save, select }
import ./state/ruler { Ruler }

with test_tabs, Ruler = EvenRuler {}

// Work that was saved before there was a switch. The tile holds 24 characters, and the chip 19.
const old_work = `{"programs":[`
  + `{"title":"Viaje","artwork":"curtain","text":"Ana viaja a la bella Italia.","phrases":[`
  + `{"span":{"from":3,"to":5},"is_optional":true,"wordings":[],"importance":"useful",`
  + `"comma":"automatic"}]},`
  + `{"title":"Orbit","artwork":"orbit","text":"A retired astronaut returns.","phrases":[`
  + `{"span":{"from":1,"to":2},"is_optional":true,"wordings":[],"importance":"useful",`
  + `"comma":"automatic"}]}],"open":0,"screens":[`
  + `{"color":"amber","name":"Tile","layout":"tile","width":336,"lines":1,"type_size":28},`
  + `{"color":"rose","name":"Chip","layout":"tile","width":266,"lines":1,"type_size":28}],`
  + `"typeface":"sans"}`

test "with the switch off, the word stays as it was typed, also after a reload" {
  tab = open_save(old_work)
  expect lines_on(tab, "Tile") == ["Ana viaja an Italia."]
  tab.click("Mend a and an")
  expect lines_on(tab, "Tile") == ["Ana viaja a Italia."]
  tab.reload()
  expect lines_on(tab, "Tile") == ["Ana viaja a Italia."] and not tab.is_checked("Mend a and an")
  tab.click("la bella")
  expect tab.texts(css(".excerpt")) == ["Ana viaja a Italia."]
}

test "a box is fitted to the word that's shown, and the switch is a step to undo" {
  tab = open_save(old_work)
  tab.click("Mend a and an")
  expect lines_on(tab, "Chip") == ["Ana viaja a Italia."]
  tab.click("Undo")
  expect lines_on(tab, "Chip") == [] and tab.is_checked("Mend a and an")
  tab.click("Redo")
  select(tab, "n")
  tab.press("d")
  expect lines_on(tab, "Chip") == ["Ada viaja a Italia."] and not tab.is_checked("Mend a and an")
}

test "each program has its own switch, which Copy and the spreadsheet follow" {
  tab = open_save(old_work)
  tab.click("Mend a and an")
  tab.click("Copy the text of Tile")
  expect tab.copied() == "Ana viaja a Italia."
  tab.click(role(:tab, "Orbit"))
  expect tab.is_checked("Mend a and an")
  expect exported(tab).lines()[1..] == [
    "Viaje,Tile,336,1,28,yes,Ana viaja a Italia.,",
    "Viaje,Chip,266,1,28,yes,Ana viaja a Italia.,",
    "Orbit,Tile,336,1,28,yes,An astronaut returns.,",
    "Orbit,Chip,266,1,28,no,,",
  ]
}

test "the switch travels in the workspace file, and is on for a new program" {
  home = open_save(old_work)
  home.click("Mend a and an")
  office = open_elsewhere(home)
  expect lines_on(office, "Tile") == ["Ana viaja a Italia."]
  office.click("New program")
  expect office.is_checked("Mend a and an")
}
