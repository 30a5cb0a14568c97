// What pasting and typing over the description do to its phrases and pins.
import test_tabs { BrowserTab, css, wait }
import ./helpers {
  EvenRuler, brother, home, lines_on, listed_phrases, map_is_freed, map_needs_tom, map_off_details,
  open_pinned, open_programs, program_with, saved_ties, select, tom, whole_home, without_map,
}
import ./rules/phrase { Span }
import ./rules/ties { Link, Pin }
import ./state/ruler { Ruler }

with test_tabs, Ruler = EvenRuler {}

fn paste_over_all(tab: BrowserTab, text: Str) {
  tab.press_in("Description", "ctrl+a")
  tab.paste("Description", text)
}

test "a pasted copy that cuts a sentence leaves the next one's phrase and pin as they were" {
  set_time_limit(120s)
  cast = each("Starring Ann Lee", "Starring Anne Lee")
  tab = open_pinned()
  paste_over_all(tab, "Mara comes home. He left a map. {cast}.")
  expect listed_phrases(tab) == ["He left a map", cast]
  expect lines_on(tab, "Details") == ["Mara comes home. {cast}."] and tab.count(css(".toast")) == 0
}

test "a sentence keeps its phrase and its pin between two that a pasted copy rewrites" {
  set_time_limit(120s)
  (sister, cast) = ("Her sister Jo is missing at sea", "With Bo Kim and Cy Ray")
  tab = open_pinned()
  paste_over_all(tab, "Mara comes home. {sister}. He left a map. {cast}.")
  expect listed_phrases(tab) == [sister, "He left a map", cast]
  expect lines_on(tab, "Details") == ["Mara comes home. {sister}. {cast}."]
}

test "a paste that loses a pin says so, and one Undo brings back everything" {
  set_time_limit(120s)
  tab = open_pinned()

  // This typing comes just before the paste, and mustn't be undone along with it.
  tab.press_in("Description", "ctrl+end")
  tab.press("!")
  paste_over_all(tab, "A chef opens a diner.")
  expect listed_phrases(tab) == []
  expect tab.is_visible("A pin has gone, along with “He left a map”. Undo brings it back.")
  tab.click("Undo")
  expect tab.value("Description") == "{whole_home}!" and saved_ties(tab).pins == [map_off_details]
  expect lines_on(tab, "Details") == ["{without_map}!"] and listed_phrases(tab).size == 3
}

test "one notice names every pin that a paste loses" {
  set_time_limit(120s)
  pins = [map_off_details, Pin { phrase: helpers.cast, screen: :amber, setting: :shown }]
  tab = open_programs([program_with(home, pins: pins)], 1800)
  paste_over_all(tab, "A chef opens a diner.")
  expect tab.count(css(".toast")) == 1
    and tab.is_visible(
      "2 pins have gone, along with “He left a map” and “Starring Ann Lee”. Undo brings them back."
    )
  expect tab.count(css(".score"), showing: "No phrases yet") == 3
}

const tom_off_details = Pin { phrase: tom, screen: :aqua, setting: :dropped }

fn open_linked() -> BrowserTab {
  open_programs([program_with(home, [map_needs_tom], [tom_off_details])], 1800)
}

test "a link and a pin stay with sentences that a pasted copy puts in another order" {
  set_time_limit(120s)
  tab = open_linked()
  paste_over_all(tab, "Starring Ann Lee. Mara comes home. He left a map. {brother}.")
  (moved_map, moved_tom) = (Span { from: 6, to: 10 }, Span { from: 10, to: 15 })
  expect saved_ties(tab).links == [Link { phrase: moved_map, needed: moved_tom }]
  expect saved_ties(tab).pins == [Pin { ..tom_off_details, phrase: moved_tom }]
  expect lines_on(tab, "Details") == ["Starring Ann Lee. Mara comes home."]
  expect tab.count(css(".toast")) == 0
}

test "a paste that loses a pin and frees a phrase says both, and one Undo takes it back" {
  set_time_limit(120s)
  tab = open_linked()
  paste_over_all(tab, "Mara comes home. He left a map. Starring Ann Lee.")
  expect lines_on(tab, "Details") == ["Mara comes home. He left a map. Starring Ann Lee."]
  expect tab.is_visible("A pin has gone, along with “{brother}”. Undo brings it back.")
  expect tab.is_visible(map_is_freed) and tab.count(css(".toast")) == 2

  tab.click("Undo")
  expect tab.value("Description") == whole_home
  expect saved_ties(tab).links == [map_needs_tom] and saved_ties(tab).pins == [tom_off_details]
  expect lines_on(tab, "Details") == ["Mara comes home. Starring Ann Lee."]
}

fn press_each(tab: BrowserTab, text: Str) {
  for char in text.chars {
    tab.press(if char == ' ' { "space" } else { "{char}" })
  }
}

test "what's typed over a phrase's words is the phrase's, even after a long pause" {
  set_time_limit(120s)
  (selected, first, rest, phrase) = each(
    ("He left a map", "Tom ", "left a key", "Tom left a key"),
    ("map", "rusty ", "key", "He left a rusty key"),
    ("He left a map.", "Hal ", "hid it.", "Hal hid it"),
  )
  tab = open_pinned()
  select(tab, selected)
  press_each(tab, first)
  wait(5s)
  press_each(tab, rest)
  expect listed_phrases(tab)[1] == phrase and lines_on(tab, "Details") == [without_map]
}

test "a word that's typed beside a phrase is required, once the writer has done anything else" {
  set_time_limit(120s)
  tab = open_pinned()
  select(tab, "map")
  match each("no selection", "arrows", "stars", "title", "undo", "paste") {
    "no selection" => tab.press("right")
    "paste" => tab.paste("Description", "map")
    other => {
      press_each(tab, "map")
      match other {
        "arrows" => for key in ["left", "right"] { tab.press(key) }
        "stars" => tab.click("5 stars")
        "title" => tab.click("Title")
        else => for key in ["ctrl+z", "ctrl+y"] { tab.press(key) }
      }
    }
  }

  tab.press_in("Description", "space")
  press_each(tab, "too")
  expect tab.value("Description").contains("map too.") and listed_phrases(tab)[1] == "He left a map"
}
