// The keys for Undo and Redo, from wherever they're pressed.
import test_tabs { css }
import ./helpers {
  EvenRuler, inspect, lines_on, listed_phrases, map_off_details, open_pinned, saved, saved_ties,
  select, whole_home, without_map,
}
import ./state/ruler { Ruler }

with test_tabs, Ruler = EvenRuler {}

test "Ctrl+Z in a new wording's field undoes the marking, and leaves the description whole" {
  set_time_limit(120s)
  tab = open_pinned()
  tab.click("New program")
  tab.paste("Description", "Mara comes home. He left a map.")
  select(tab, "He left a map")
  tab.click("Give a shorter wording")
  tab.press("ctrl+z")
  expect tab.value("Description") == "Mara comes home. He left a map."
  expect listed_phrases(tab) == []
  tab.press("ctrl+shift+z")
  expect listed_phrases(tab) == ["He left a map"]
}

test "Ctrl+Z in the title brings back a deleted sentence with its phrase and its pin" {
  set_time_limit(120s)
  tab = open_pinned()
  select(tab, " He left a map.")
  tab.press("delete")
  tab.click("Title")
  tab.press("ctrl+z")
  expect tab.value("Description") == whole_home and saved_ties(tab).pins == [map_off_details]
  expect lines_on(tab, "Details") == [without_map]
}

// The browser's own Undo has the deletion to take back too, so it shows if it's let run.
test "at every stop of the Tab key, the keys for Undo and Redo do what the buttons do" {
  set_time_limit(240s)
  tab = open_pinned()
  select(tab, " Starring Ann Lee.")
  tab.press("delete")
  tab.click("Undo")
  undone = saved(tab)
  tab.click("Redo")
  redone = saved(tab)
  expect undone != redone

  inspect(tab, "Her brother Tom has vanished")
  (first, is_panel) = each(("Title", false), ("Set up Tile", true), ("Export", true))
  tab.click(first)
  for stop in 0..100 {
    tab.press("ctrl+z")
    expect saved(tab) == undone
    tab.press(["ctrl+shift+z", "ctrl+y"][stop % 2])
    expect saved(tab) == redone
    tab.press("tab")
    if if is_panel { tab.count(css("[role=dialog]")) == 0 } else { tab.is_focused(first) } {
      expect stop >= 2
      return
    }
  }

  panic("the Tab key comes round")
}

test "a setting's field first takes back what hasn't been entered, and then Undo goes on" {
  set_time_limit(120s)
  (field, entered, pending) =
    each(("Character limit", "44", "x"), ("Width (px)", "900", "700"), ("Lines", "2", ""))
  tab = open_pinned()
  tab.paste("Description", "Yes. ")
  pasted = saved(tab)
  tab.click("Set up Tile")
  tab.type(field, entered)
  tab.press("enter")
  changed = saved(tab)

  tab.type(field, pending)
  tab.press("ctrl+z")
  expect tab.value(field) == entered and saved(tab) == changed
  tab.press("ctrl+z")
  expect saved(tab) == pasted
  tab.press("ctrl+z")
  expect tab.value("Description") == whole_home

  // Leaving the field enters nothing, so Redo still has both steps.
  tab.click("Redo")
  tab.click("Redo")
  expect saved(tab) == changed
}
