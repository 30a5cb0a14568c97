// These look at how Chromium lays out the table of points.
import json
import test_tabs { BrowserTab, css, open_tab }
import ./helpers {
  EvenRuler, cast, home, map, map_needs_tom, open_programs, program_with, store, tom,
}
import ./rules/screen { Color, Screen }
import ./rules/ties { Pin }
import ./rules/workspace { Program, Workspace }
import ./state/ruler { Ruler }

with test_tabs

// The table only draws the rows that are in view.
const window_height = 6000

fn expect_readable(tab: BrowserTab, phrases: Int, screens: Int) {
  expect tab.count(css(".ledger .outcome")) == phrases * screens
  expect not tab.overflows_horizontally(css(".ledger :is(td, td *, th, th *)"))
  expect not tab.overflows_horizontally(css("html"))
  for content in [".outcome", ".phrase"] {
    cells = tab.bounding_boxes(css(".ledger td:has({content})"))
    for index, inner in tab.bounding_boxes(css(".ledger {content}")) {
      cell = cells[index]
      expect cell.x <= inner.x and inner.x + inner.width <= cell.x + cell.width + 0.5
      expect cell.y <= inner.y and inner.y + inner.height <= cell.y + cell.height + 0.5
    }
  }
}

test "each of the sample's answers can be read in full, with three screens and with six" {
  set_time_limit(120s)
  tab = open_tab("/")
  for screens in [3, 6] {
    while tab.count(css(".monitor")) < screens { tab.click("Add a screen") }
    for width in [1440, 920, 390] {
      tab.resize(width, window_height)
      expect_readable(tab, 13, screens)
    }
  }
}

// It has a long wording, a long word, and phrases that are nested twenty deep.
fn awkward_program() -> Program {
  (words, word) = ("and so on ".repeat(8), "Llanfair".repeat(6))
  nest = "[1 in ".repeat(20) + "deepest" + "]".repeat(20)
  program_with("[5! {words}{words}again|{words}] [5! {word} {words}|{word}] {nest}.")
}

// The first screen shows both wordings, and the second is too small for any version.
fn awkward_screens() -> List<Screen> {
  names = ["T", "The banner along the top of the home page", "Unbroken".repeat(6), "", "5", "Six"]
  List.filled_by(6, index => Screen {
    color: Color.all[index],
    name: names[index],
    layout: :tile,
    width: if index == 1 { 80 } else { 1200 },
    lines: index + 1,
    type_size: 16,
  })
}

test "whatever the table holds, every cell can be read, at any width and with any screens" {
  set_time_limit(300s)
  program = awkward_program()
  var work = Workspace([program])
  for color in Color.all[1..] { work.remove_screen(color) }
  tab = open_tab("/")
  for index, screen in awkward_screens() {
    if index > 0 { work.add_screen() }
    work.set_screen(screen)
    store(tab, json.encode(work))
    for width in [2560, 1440, 920, 700, 600, 390] {
      tab.resize(width, window_height)
      expect_readable(tab, program.phrases.size, index + 1)
    }
  }

  expect tab.count(css(".outcome.ink-amber.fate-shortened")) == 2
  expect tab.count(css(".outcome.ink-rose"), showing: "No version fits") == program.phrases.size
}

test "each pinned cell and linked phrase is marked in words, which can be read at any width"
    with Ruler = EvenRuler {} {
  set_time_limit(120s)
  pins = [
    Pin { phrase: tom, screen: :amber, setting: :wording(0) },
    Pin { phrase: tom, screen: :rose, setting: :dropped },
    Pin { phrase: map, screen: :rose, setting: :shown },
    Pin { phrase: cast, screen: :aqua, setting: :kept },
  ]
  tab = open_programs([program_with(home, [map_needs_tom], pins)], 616)
  tab.resize(1440, window_height)
  expect tab.texts(css(".ledger .phrase"))
    == ["Her brother Tom has vanished Linked", "He left a map Linked", "Starring Ann Lee"]
  expect tab.texts(css(".outcome.ink-amber"))
    == ["“Tom is gone” +13 Pinned: “Tom is gone”", "Kept +40", "Dropped"]
  expect tab.texts(css(".outcome.ink-rose"))
    == ["No version fits Pinned: Dropped", "No version fits Pinned: Shown", "No version fits"]
  expect tab.texts(css(".outcome.ink-aqua")) == ["Dropped", "Dropped", "Kept +10 Pinned: Kept"]
  for width in [1440, 920, 390] {
    tab.resize(width, window_height)
    expect_readable(tab, 3, 3)
  }
}
