// The keys for Undo and Redo, from wherever they're pressed.
import test_tabs
import ./helpers {
  EvenRuler, lines_on, listed_phrases, map_off_details, open_pinned, saved_ties, select, whole_home,
  without_map,
}
import ./state/ruler { Ruler }

with test_tabs, Ruler = EvenRuler {}

test "Ctrl+Z in a new wording's field undoes the marking, and leaves the description whole" {
  set_time_limit(120s)
  tab = open_pinned()
  tab.click("New program")
  tab.paste("Description", "Mara comes home. He left a map.")
  select(tab, "He left a map")
  tab.click("Give a shorter wording")
  tab.press("ctrl+z")
  expect tab.value("Description") == "Mara comes home. He left a map."
  expect listed_phrases(tab) == []
  tab.press("ctrl+shift+z")
  expect listed_phrases(tab) == ["He left a map"]
}

test "Ctrl+Z in the title brings back a deleted sentence with its phrase and its pin" {
  set_time_limit(120s)
  tab = open_pinned()
  select(tab, " He left a map.")
  tab.press("delete")
  tab.click("Title")
  tab.press("ctrl+z")
  expect tab.value("Description") == whole_home and saved_ties(tab).pins == [map_off_details]
  expect lines_on(tab, "Details") == [without_map]
}
