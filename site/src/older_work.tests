// Work that an earlier page saved still opens. rules/older.tests has more on renumbering it.
import test_tabs { css, open_tab, role }
import ./helpers { EvenRuler, lines_on, old_save, open_file, open_save }
import ./state/ruler { Ruler }

with test_tabs, Ruler = EvenRuler {}

// Work that was saved before there was a switch for "a" and "an".
const before_the_switch = `{"programs":[`
  + `{"title":"Viaje","artwork":"curtain","text":"Ana viaja a la bella Italia.","phrases":[`
  + `{"span":{"from":3,"to":5},"is_optional":true,"wordings":[],"importance":"useful",`
  + `"comma":"automatic"}]},`
  + `{"title":"Orbit","artwork":"orbit","text":"A retired astronaut returns.","phrases":[`
  + `{"span":{"from":1,"to":2},"is_optional":true,"wordings":[],"importance":"useful",`
  + `"comma":"automatic"}]}],"open":0,"screens":[`
  + `{"color":"amber","name":"Tile","layout":"tile","width":336,"lines":1,"type_size":28},`
  + `{"color":"rose","name":"Chip","layout":"tile","width":266,"lines":1,"type_size":28}],`
  + `"typeface":"sans"}`

test "older work has its articles mended in each program, until the switch is turned off" {
  tab = open_save(before_the_switch)
  expect lines_on(tab, "Tile") == ["Ana viaja an Italia."]
  tab.click("Mend a and an")
  tab.reload()
  expect lines_on(tab, "Tile") == ["Ana viaja a Italia."]
  tab.click(role(:tab, "Orbit"))
  expect lines_on(tab, "Tile") == ["An astronaut returns."] and tab.is_checked("Mend a and an")
}

test "older work opens with the version that it had" {
  expect lines_on(open_save(old_save()), "Tile") == ["Go away."]
}

test "older work has no character limit" {
  expect open_save(old_save()).texts(css(".score span"))[1] == "8 characters"
}

// Here "home." and "He" were one word, since an em space was taken for a letter.
const format_1 = `{"programs":[{"text":"Mara comes home.\u2003He left a map. Starring Ann Lee.",`
  + `"phrases":[{"span":{"from":6,"to":9}}],"ties":{"links":[],"pins":[`
  + `{"phrase":{"from":6,"to":9},"screen":"aqua","setting":"dropped"}]}}],"screens":[`
  + `{"color":"aqua","name":"Details","layout":"details","width":780,"lines":6,"type_size":28}]}`

test "older work opens with its phrases on their words, and is only renumbered once" {
  set_time_limit(120s)
  is_file = each(false, true)
  tab = if is_file { open_tab("/") } else { open_save(format_1) }
  if is_file { open_file(tab, format_1) }
  for title in ["Saved", "Saved again"] {
    expect tab.texts(css(".run")) == ["Starring Ann Lee"]
    expect lines_on(tab, "Details") == ["Mara comes home. He left a map."]
    tab.paste("Title", title)
    tab.reload()
  }
}
