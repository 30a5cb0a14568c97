// Links and pins follow their phrases and wordings as those are edited.
import test_tabs { css }
import ./helpers {
  EvenRuler, cast, home, inspect, lines_on, map, map_is_freed, map_needs_tom, open_programs,
  program_with, saved_ties, select, tom, whole_home,
}
import ./rules/phrase { Span }
import ./rules/ties { Link, Pin }
import ./state/ruler { Ruler }

with test_tabs, Ruler = EvenRuler {}

test "cutting a needed sentence removes the link and says so, and Undo brings both back" {
  set_time_limit(120s)
  tab = open_programs([program_with(home.replace("[3 ", "[3! "), [map_needs_tom])], 615)
  expect tab.texts(css(".ink-amber .remedies button")) == ["2 lines", "616 px"]
  select(tab, "Her brother Tom has vanished. ")
  tab.press("delete")
  expect tab.is_visible(map_is_freed) and saved_ties(tab).links == []
  expect lines_on(tab, "Tile") == ["Mara comes home. He left a map."]

  tab.press("ctrl+z")
  expect tab.value("Description") == whole_home and saved_ties(tab).links == [map_needs_tom]
  expect tab.texts(css(".ink-amber .remedies button")) == ["2 lines", "616 px"]
}

test "unmarking a phrase takes its links both ways and its pins, and tells just who is freed" {
  set_time_limit(120s)
  links = [map_needs_tom, Link { phrase: tom, needed: cast }]
  pins = [Pin { phrase: tom, screen: :amber, setting: :kept }]
  tab = open_programs([program_with(home, links, pins)], 1800)
  inspect(tab, "He left a map")
  tab.click("Unmark")
  expect tab.count(css(".toast")) == 0 and saved_ties(tab).links == links[1..]
  tab.click("Undo")

  inspect(tab, "Her brother Tom has vanished")
  tab.click("Unmark")
  expect tab.is_visible(map_is_freed) and tab.count(css(".toast")) == 1
  expect saved_ties(tab).links == [] and saved_ties(tab).pins == []
}

test "links and pins stay with a phrase whose ends are moved, and a wording that's retyped" {
  set_time_limit(120s)
  links = [map_needs_tom, Link { phrase: tom, wording: 0, needed: cast }]
  pin = Pin { phrase: tom, screen: :amber, setting: :wording(0) }
  tab = open_programs([program_with(home, links, [pin])], 1800)
  inspect(tab, "Her brother Tom has vanished")
  tab.click("Start a word later")
  tab.type("Wording 1", "")
  expect tab.is_visible("Tile (pins conflict)")
  tab.type("Wording 1", "twin is gone")
  expect lines_on(tab, "Tile")
    == ["Mara comes home. Her twin is gone. He left a map. Starring Ann Lee."]

  moved = Span { from: 4, to: 8 }
  expect saved_ties(tab).links
    == [Link { phrase: map, needed: moved }, Link { ..links[1], phrase: moved }]
  expect tab.count(css(".toast")) == 0

  tab.click("Remove wording 1")
  expect saved_ties(tab).links == [Link { phrase: map, needed: moved }]
  expect saved_ties(tab).pins == [] and lines_on(tab, "Tile") == [whole_home]
}

test "a phrase that was waiting for a space brings no pin to a new screen" {
  set_time_limit(120s)
  on_banner = Pin { phrase: Span { from: 2, to: 3 }, screen: :rose, setting: :dropped }
  pins = [Pin { ..on_banner, screen: :amber }, on_banner]
  tab = open_programs([program_with("A [3 sad] [3 old] spy.", pins: pins)], 400)
  select(tab, "sad")
  tab.press("right")
  tab.press("delete")
  tab.click("Set up Tile")
  tab.click("Remove this screen")
  tab.click("Add a screen")
  tab.press("escape")
  select(tab, "sad")
  tab.press("right")
  tab.press("space")
  expect saved_ties(tab).pins == [on_banner]
}

test "nothing that a person does at random breaks a page that has links and pins" {
  set_time_limit(120s)
  links = [
    map_needs_tom,
    Link { phrase: tom, wording: 0, needed: cast },
    Link { phrase: cast, needed: tom },
  ]
  pins = [
    Pin { phrase: tom, screen: :amber, setting: :wording(0) },
    Pin { phrase: cast, screen: :amber, setting: :dropped },
  ]
  tab = open_programs([program_with(home, links, pins)], 616)
  inspect(tab, "Her brother Tom has vanished")
  tab.run_random_steps(80)
}

test "a phrase's panel can stay open while what it's linked to is deleted and brought back" {
  set_time_limit(120s)
  links = [Link { phrase: tom, needed: cast }, Link { phrase: cast, needed: tom }]
  tab = open_programs([program_with(home, links)], 616)
  select(tab, " He left a map. Starring Ann Lee.")
  tab.press("delete")
  inspect(tab, "Her brother Tom has vanished")
  for (button, count) in [("Undo", 2), ("Redo", 0), ("Undo", 2)] {
    tab.click(button)
    expect tab.count(css(".links .chip, .links ul[aria-label='Needed by'] li")) == count
    expect tab.is_visible("Needs")
  }
}
