// What's kept in the browser, and which saves are refused.
import json
import test_tabs { css, open_tab }
import ./helpers { EvenRuler, lines_on, old_save, open_save, select, start_with }
import ./state/ruler { Ruler }

with test_tabs, Ruler = EvenRuler {}

test "the work is still there after a reload" {
  tab = start_with("Tom, a spy, runs.")
  select(tab, "a spy")
  tab.press("ctrl+enter")
  tab.reload()
  expect tab.value("Description") == "Tom, a spy, runs."
  expect tab.texts(css(".run")) == ["a spy"]
}

test "a damaged save gives the samples, and says so" {
  tab = open_save(`{"programs":[],"screens":[]}`)
  expect tab.is_visible("Your saved work couldn't be read, so these are the samples.")
  expect lines_on(tab, "Tile")[0] == "When her brother vanishes,"
}

test "the editor still works when nothing can be saved" {
  tab = open_tab("/")
  tab.set_storage_full(true)
  tab.type("Description", "Unsaved.")
  expect lines_on(tab, "Tile") == ["Unsaved."]
}

test "a save is refused just when its limit isn't a whole number from 1 to 2000" {
  limit = each("0", "1", "2000", "2001", "12.5")
  tab = open_save(old_save().replace(`"lines":1`, `"lines":1,"limit":` + limit))
  expect tab.is_visible("Your saved work couldn't be read, so these are the samples.")
    == (limit is not "1" | "2000")
}

fn link_between(phrase: Int, needed: Int) -> Text {
  json.fill(
    `{"phrase":{"from":?,"to":?},"needed":{"from":?,"to":?}}`,
    phrase,
    phrase + 1,
    needed,
    needed + 1,
  )
}

fn save_with(links: [Text]) -> Text { old_save(`,"ties":{"links":[` + links.join(",") + `]}`) }

test "a save's link is obeyed, and left out if it names no phrase" {
  (needed, version) = each((1, "Go far."), (0, "Go away."), (70, "Go away."))
  expect lines_on(open_save(save_with([link_between(2, needed)])), "Tile") == [version]
}

test "a save is refused if it has nine links, or a phrase that needs itself" {
  links = each(List.filled_by(9, it => link_between(it, 10)), List.filled(1, link_between(1, 1)))
  expect open_save(save_with(links))
    .is_visible("Your saved work couldn't be read, so these are the samples.")
}
