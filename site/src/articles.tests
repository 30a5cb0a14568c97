import test_tabs { BrowserTab, css, open_blank_tab }
import ./helpers { EvenRuler, lines_on }
import ./state/ruler { Ruler }

with test_tabs, Ruler = EvenRuler {}

// Work that was saved before there was a switch. The tile holds 24 characters, and the chip 19.
const old_work = `{"programs":[`
  + `{"title":"Viaje","artwork":"curtain","text":"Ana viaja a la bella Italia.","phrases":[`
  + `{"span":{"from":3,"to":5},"is_optional":true,"wordings":[],"importance":"useful",`
  + `"comma":"automatic"}]},`
  + `{"title":"Orbit","artwork":"orbit","text":"A retired astronaut returns.","phrases":[`
  + `{"span":{"from":1,"to":2},"is_optional":true,"wordings":[],"importance":"useful",`
  + `"comma":"automatic"}]}],"open":0,"screens":[`
  + `{"color":"amber","name":"Tile","layout":"tile","width":336,"lines":1,"type_size":28},`
  + `{"color":"rose","name":"Chip","layout":"tile","width":266,"lines":1,"type_size":28}],`
  + `"typeface":"sans"}`

fn open_old_work() -> BrowserTab {
  tab = open_blank_tab()
  tab.store(:local, "workspace", old_work)
  tab.visit("/")
  tab
}

test "with the switch off, the word stays as it was typed, also after a reload" {
  tab = open_old_work()
  expect lines_on(tab, "Tile") == ["Ana viaja an Italia."]
  tab.click("Mend a and an")
  expect lines_on(tab, "Tile") == ["Ana viaja a Italia."]
  tab.reload()
  expect lines_on(tab, "Tile") == ["Ana viaja a Italia."] and not tab.is_checked("Mend a and an")
  tab.click("la bella")
  expect tab.texts(css(".excerpt")) == ["Ana viaja a Italia."]
}
