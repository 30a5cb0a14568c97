// What pasting and typing over the description do to its phrases and pins.
import test_tabs { BrowserTab, css }
import ./helpers {
  EvenRuler, lines_on, listed_phrases, map_off_details, open_pinned, saved_ties, whole_home,
  without_map,
}
import ./state/ruler { Ruler }

with test_tabs, Ruler = EvenRuler {}

fn paste_over_all(tab: BrowserTab, text: Str) {
  tab.press_in("Description", "ctrl+a")
  tab.paste("Description", text)
}

test "a pasted copy that cuts a sentence leaves the next one's phrase and pin as they were" {
  set_time_limit(120s)
  cast = each("Starring Ann Lee", "Starring Anne Lee")
  tab = open_pinned()
  paste_over_all(tab, "Mara comes home. He left a map. {cast}.")
  expect listed_phrases(tab) == ["He left a map", cast]
  expect lines_on(tab, "Details") == ["Mara comes home. {cast}."] and tab.count(css(".toast")) == 0
}

test "a sentence keeps its phrase and its pin between two that a pasted copy rewrites" {
  set_time_limit(120s)
  (sister, cast) = ("Her sister Jo is missing at sea", "With Bo Kim and Cy Ray")
  tab = open_pinned()
  paste_over_all(tab, "Mara comes home. {sister}. He left a map. {cast}.")
  expect listed_phrases(tab) == [sister, "He left a map", cast]
  expect lines_on(tab, "Details") == ["Mara comes home. {sister}. {cast}."]
}

test "a paste that loses a pin says so, and one Undo brings back everything" {
  set_time_limit(120s)
  tab = open_pinned()

  // This typing comes just before the paste, and mustn't be undone along with it.
  tab.press_in("Description", "ctrl+end")
  tab.press("!")
  paste_over_all(tab, "A chef opens a diner.")
  expect listed_phrases(tab) == []
  expect tab.is_visible("A pin has gone, along with “He left a map”. Undo brings it back.")
  tab.click("Undo")
  expect tab.value("Description") == "{whole_home}!" and saved_ties(tab).pins == [map_off_details]
  expect lines_on(tab, "Details") == ["{without_map}!"] and listed_phrases(tab).size == 3
}
