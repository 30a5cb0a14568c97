import test_tabs { css, open_tab, role, wait }
import ./helpers { EvenRuler, lines_on, open_file, open_save, select, start_with }
import ./state/ruler { Ruler }

with test_tabs, Ruler = EvenRuler {}

test "the work is still there after a reload" {
  tab = start_with("Tom, a spy, runs.")
  select(tab, "a spy")
  tab.press("ctrl+enter")
  tab.reload()
  expect tab.value("Description") == "Tom, a spy, runs."
  expect tab.texts(css(".run")) == ["a spy"]
}

test "Undo in the description brings back deleted words with their phrases" {
  tab = open_tab("/")
  marked = tab.texts(css(".run"))
  select(tab, "her estranged ")
  tab.press("delete")
  expect tab.texts(css(".run")) == marked[1..]
  tab.press("ctrl+z")
  expect tab.texts(css(".run")) == marked and tab.is_disabled("Undo")

  // The caret is left where the words came back.
  tab.press("x")
  expect tab.value("Description").starts_with("When her estranged xbrother")
}

test "a pause in the typing begins a new step" {
  tab = start_with("One")
  wait(2s)
  tab.type("Description", "Two words")
  tab.click("Undo")
  expect tab.value("Description") == "One"
  tab.click("Redo")
  expect lines_on(tab, "Tile") == ["Two words"]
}

test "a selection doesn't outlive the text that it was in" {
  tab = start_with("Tom, a spy, runs.")
  select(tab, "Tom")
  tab.click("Undo")
  expect tab.is_disabled("Make optional")
}

test "another tab's change shows here, and can't be undone from here" {
  first = start_with("From the first tab.")
  open_tab("/").type("Description", "Second.")
  wait(1s)
  expect lines_on(first, "Tile") == ["Second."] and first.is_disabled("Undo")
}

test "a deleted program can still be brought back after another tab has looked at a program" {
  first = open_tab("/")
  first.click("Artwork and more")
  first.click("Delete this program")
  open_tab("/").click(role(:tab, "The Long Dry"))
  wait(1s)
  expect not first.is_disabled("Undo")
  first.click("Undo")
  expect first.value("Title") == "The Salt Line"
}

test "another tab takes away Undo and Redo just when it changes the work" {
  set_time_limit(120s)
  first = open_tab("/")
  first.type("Title", "Salt")
  first.type("Typeface", "Serif")
  first.click("Undo")

  other = open_tab("/")
  other.click(role(:tab, "Low Orbit"))
  change = each(none, some("Add a screen"), some("New program"), some("Mend a and an"))
  if change is some(button) { other.click(button) }
  other.click(role(:tab, "The Long Dry"))
  wait(1s)
  is_changed = change is not none
  expect first.is_disabled("Undo") == is_changed and first.is_disabled("Redo") == is_changed
}

// Here "home." and "He" were one word, since an em space was taken for a letter.
const format_1 = `{"programs":[{"text":"Mara comes home.\u2003He left a map. Starring Ann Lee.",`
  + `"phrases":[{"span":{"from":6,"to":9}}],"ties":{"links":[],"pins":[`
  + `{"phrase":{"from":6,"to":9},"screen":"aqua","setting":"dropped"}]}}],"screens":[`
  + `{"color":"aqua","name":"Details","layout":"details","width":780,"lines":6,"type_size":28}]}`

test "older work opens with its phrases on their words, and is only renumbered once" {
  set_time_limit(120s)
  is_file = each(false, true)
  tab = if is_file { open_tab("/") } else { open_save(format_1) }
  if is_file { open_file(tab, format_1) }
  for title in ["Saved", "Saved again"] {
    expect tab.texts(css(".run")) == ["Starring Ann Lee"]
    expect lines_on(tab, "Details") == ["Mara comes home. He left a map."]
    tab.paste("Title", title)
    tab.reload()
  }
}

test "a damaged save gives the samples, and says so" {
  tab = open_save(`{"programs":[],"screens":[]}`)
  expect tab.is_visible("Your saved work couldn't be read, so these are the samples.")
  expect lines_on(tab, "Tile")[0] == "When her brother vanishes,"
}

test "the editor still works when nothing can be saved" {
  tab = open_tab("/")
  tab.set_storage_full(true)
  tab.type("Description", "Unsaved.")
  expect lines_on(tab, "Tile") == ["Unsaved."]
}

test "the keys mark a phrase for rewording, and undo and redo that from outside a field" {
  tab = start_with("Tom runs.")
  select(tab, "Tom")
  tab.press("ctrl+shift+enter")
  expect tab.is_focused("Wording 1")
  tab.press_in("Suggest phrases", "ctrl+z")
  expect tab.texts(css(".run")) == []
  tab.press("ctrl+shift+z")
  expect tab.texts(css(".run")) == ["Tom"]
}
