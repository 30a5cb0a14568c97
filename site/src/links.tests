import test_tabs { BrowserTab, css, open_tab }
import ./helpers {
  EvenRuler, brother, home, inspect, lines_on, map_needs_tom, open_programs, program_with, saved,
  saved_ties,
}
import ./state/ruler { Ruler }

with test_tabs, Ruler = EvenRuler {}

const refusal = "A description can have at most 8 links. Remove one to add another."

// Picks the first phrase that has these words, by keyboard.
fn choose(tab: BrowserTab, field: Str, words: Str) {
  tab.type(field, words)
  tab.press("enter")
}

fn needs(tab: BrowserTab) -> List<Text> {
  tab.texts(css(".links .chip")).map(chip => chip.replace("×", "").trim())
}

fn needed_by(tab: BrowserTab) -> List<Text> { tab.texts(css("[aria-label='Needed by'] li")) }

test "links are made in a phrase's panel, listed at both ends, and removed at either" {
  set_time_limit(120s)
  tab = open_programs([program_with(home)], 490)
  expect lines_on(tab, "Tile") == ["Mara comes home. He left a map."]
  inspect(tab, "He left a map")
  tab.press_in("Needs", "down")
  expect tab.texts(css(".option")) == ["“{brother}”", "“Starring Ann Lee”"]
  choose(tab, "Needs", "tom")
  expect needs(tab) == ["“{brother}”"] and needed_by(tab) == []
  tab.press("down")
  expect tab.texts(css(".option")) == ["“Starring Ann Lee”"]
  for screen in ["Tile", "Banner"] {
    expect lines_on(tab, screen) == ["Mara comes home. Tom is gone."]
  }

  tab.press("escape")
  inspect(tab, brother)
  expect needs(tab) == [] and needed_by(tab) == ["“He left a map”"]
  choose(tab, "Needs", "map")
  expect lines_on(tab, "Tile") == ["Mara comes home. Starring Ann Lee."]
  tab.press("backspace")
  expect saved_ties(tab).links == [map_needs_tom]

  tab.press_in("Remove the link from “He left a map”", "enter")
  expect needed_by(tab) == [] and lines_on(tab, "Tile") == ["Mara comes home. He left a map."]
  tab.press("ctrl+z")
  tab.reload()
  expect lines_on(tab, "Tile") == ["Mara comes home. Tom is gone."]
}

test "one wording is given a need of its own" {
  set_time_limit(120s)
  marked = "[1 Mara Voss comes home]. [3! The detective|She] hunts a killer."
  tab = open_programs([program_with(marked)], 280)
  expect lines_on(tab, "Tile") == ["She hunts a killer."]
  inspect(tab, "The detective")
  choose(tab, "Wording 1 needs", "Mara")
  tab.press("escape")
  expect tab.texts(css(".ink-amber .remedies button")) == ["2 lines", "406 px"]
  tab.click("Give Tile 2 lines")
  tab.click("Widen Banner to 406 px")
  for screen in ["Tile", "Banner"] {
    expect lines_on(tab, screen).join(" ") == "The detective hunts a killer."
  }

  inspect(tab, "Mara Voss comes home")
  expect needed_by(tab) == ["“She” (for “The detective”)"]
}

test "eight links are accepted, and a ninth is refused and changes nothing" {
  set_time_limit(120s)
  tab = open_tab("/")
  inspect(tab, "from a North Sea lighthouse")
  for words in ["estranged", "Voss", "retired", "memory", "island", "winter", "Hale"] {
    choose(tab, "Needs", words)
  }

  choose(tab, "Wording 1 needs", "Voss")
  expect needs(tab).size == 8
  with_eight = saved(tab)
  choose(tab, each("Needs", "Wording 1 needs"), "hundred")
  expect tab.is_visible(refusal)
  expect needs(tab).size == 8 and saved(tab) == with_eight
  tab.press("escape")
  tab.click("Undo")
  expect needs(tab).size == 7 and not tab.is_visible(refusal)
}

test "the fields for links and pins fit a phone, however long the phrases and names are" {
  set_time_limit(120s)
  (word, words) = ("Llanfair".repeat(8), "and so on ".repeat(12) + "again")
  tab = open_programs([program_with("[3 Go|{word}] [3 {word}] [3 {words}].")], 1800)
  for _ in 0..3 { tab.click("Add a screen") }
  tab.type("Name", word)
  tab.press("escape")
  tab.resize(390, 2400)
  inspect(tab, "Go")
  tab.type("Pin on Tile", "“{word}”")
  tab.press_in("Needs", "down")
  list = tab.bounding_box(css("[role=listbox]"))
  expect list.x >= 0.0 and list.x + list.width <= 390.0
  choose(tab, "Needs", "again")
  choose(tab, "Wording 1 needs", "Llan")
  tab.press("escape")
  for phrase in ["Go", word] {
    inspect(tab, phrase)
    expect not tab.overflows_horizontally(css("html, #inspector, .links, .pins"))
  }
}
