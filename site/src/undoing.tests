// Undo and Redo, by their buttons and their keys, and what another tab does to them.
import test_tabs { css, open_tab, role, wait }
import ./helpers {
  EvenRuler, inspect, lines_on, listed_phrases, map_off_details, open_pinned, saved, saved_ties,
  select, start_with, whole_home, without_map,
}
import ./state/ruler { Ruler }

with test_tabs, Ruler = EvenRuler {}

test "Undo in the description brings back deleted words with their phrases" {
  tab = open_tab("/")
  marked = tab.texts(css(".run"))
  select(tab, "her estranged ")
  tab.press("delete")
  expect tab.texts(css(".run")) == marked[1..]
  tab.press("ctrl+z")
  expect tab.texts(css(".run")) == marked and tab.is_disabled("Undo")

  // The caret is left where the words came back.
  tab.press("x")
  expect tab.value("Description").starts_with("When her estranged xbrother")
}

test "a pause in the typing begins a new step" {
  tab = start_with("One")
  wait(2s)
  tab.type("Description", "Two words")
  tab.click("Undo")
  expect tab.value("Description") == "One"
  tab.click("Redo")
  expect lines_on(tab, "Tile") == ["Two words"]
}

test "a selection doesn't outlive the text that it was in" {
  tab = start_with("Tom, a spy, runs.")
  select(tab, "Tom")
  tab.click("Undo")
  expect tab.is_disabled("Make optional")
}

test "the keys mark a phrase for rewording, and undo and redo that from outside a field" {
  tab = start_with("Tom runs.")
  select(tab, "Tom")
  tab.press("ctrl+shift+enter")
  expect tab.is_focused("Wording 1")
  tab.press_in("Suggest phrases", "ctrl+z")
  expect tab.texts(css(".run")) == []
  tab.press("ctrl+shift+z")
  expect tab.texts(css(".run")) == ["Tom"]
}

test "Ctrl+Z in a new wording's field undoes the marking, and leaves the description whole" {
  set_time_limit(120s)
  tab = open_pinned()
  tab.click("New program")
  tab.paste("Description", "Mara comes home. He left a map.")
  select(tab, "He left a map")
  tab.click("Give a shorter wording")
  tab.press("ctrl+z")
  expect tab.value("Description") == "Mara comes home. He left a map."
  expect listed_phrases(tab) == []
  tab.press("ctrl+shift+z")
  expect listed_phrases(tab) == ["He left a map"]
}

test "Ctrl+Z in the title brings back a deleted sentence with its phrase and its pin" {
  set_time_limit(120s)
  tab = open_pinned()
  select(tab, " He left a map.")
  tab.press("delete")
  tab.click("Title")
  tab.press("ctrl+z")
  expect tab.value("Description") == whole_home and saved_ties(tab).pins == [map_off_details]
  expect lines_on(tab, "Details") == [without_map]
}

// The browser's own Undo has the deletion to take back too, so it shows if it's let run.
test "at every stop of the Tab key, the keys for Undo and Redo do what the buttons do" {
  set_time_limit(240s)
  tab = open_pinned()
  select(tab, " Starring Ann Lee.")
  tab.press("delete")
  tab.click("Undo")
  undone = saved(tab)
  tab.click("Redo")
  redone = saved(tab)
  expect undone != redone

  inspect(tab, "Her brother Tom has vanished")
  (first, is_panel) = each(("Title", false), ("Set up Tile", true), ("Export", true))
  tab.click(first)
  for stop in 0..100 {
    tab.press("ctrl+z")
    expect saved(tab) == undone
    tab.press(["ctrl+shift+z", "ctrl+y"][stop % 2])
    expect saved(tab) == redone
    tab.press("tab")
    if if is_panel { tab.count(css("[role=dialog]")) == 0 } else { tab.is_focused(first) } {
      expect stop >= 2
      return
    }
  }

  panic("the Tab key comes round")
}

test "a setting's field first takes back what hasn't been entered, and then Undo goes on" {
  set_time_limit(120s)
  (field, entered, pending) =
    each(("Character limit", "44", "x"), ("Width (px)", "900", "700"), ("Lines", "2", ""))
  tab = open_pinned()
  tab.paste("Description", "Yes. ")
  pasted = saved(tab)
  tab.click("Set up Tile")
  tab.type(field, entered)
  tab.press("enter")
  changed = saved(tab)

  tab.type(field, pending)
  tab.press("ctrl+z")
  expect tab.value(field) == entered and saved(tab) == changed
  tab.press("ctrl+z")
  expect saved(tab) == pasted
  tab.press("ctrl+z")
  expect tab.value("Description") == whole_home

  // Leaving the field enters nothing, so Redo still has both steps.
  tab.click("Redo")
  tab.click("Redo")
  expect saved(tab) == changed
}

test "another tab's change shows here, and can't be undone from here" {
  first = start_with("From the first tab.")
  open_tab("/").type("Description", "Second.")
  wait(1s)
  expect lines_on(first, "Tile") == ["Second."] and first.is_disabled("Undo")
}

test "a deleted program can still be brought back after another tab has looked at a program" {
  first = open_tab("/")
  first.click("Artwork and more")
  first.click("Delete this program")
  open_tab("/").click(role(:tab, "The Long Dry"))
  wait(1s)
  expect not first.is_disabled("Undo")
  first.click("Undo")
  expect first.value("Title") == "The Salt Line"
}

test "another tab takes away Undo and Redo just when it changes the work" {
  set_time_limit(120s)
  first = open_tab("/")
  first.type("Title", "Salt")
  first.type("Typeface", "Serif")
  first.click("Undo")

  other = open_tab("/")
  other.click(role(:tab, "Low Orbit"))
  change = each(none, some("Add a screen"), some("New program"), some("Mend a and an"))
  if change is some(button) { other.click(button) }
  other.click(role(:tab, "The Long Dry"))
  wait(1s)
  is_changed = change is not none
  expect first.is_disabled("Undo") == is_changed and first.is_disabled("Redo") == is_changed
}

test "Undo goes back to the program that was changed" {
  tab = open_tab("/")
  tab.type("Title", "Salt")
  tab.click(role(:tab, "Low Orbit"))
  tab.click("Undo")
  expect tab.value("Title") == "The Salt Line"
}
