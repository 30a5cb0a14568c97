// These compare the lines that Chromium draws with their boxes, at every kind of size.
import json
import random
import test_tabs { BrowserTab, css, open_tab }
import ./helpers
import ./rules/samples
import ./rules/screen { Color, Layout, Screen, Typeface }
import ./rules/workspace { Program, Workspace }

with test_tabs

// The browser rounds each line's edges to a 64th of a pixel.
const rounding = 0.1

// Kerning, ligatures, accents, other scripts and odd spaces, which a measurement could get wrong.
const awkward_texts: List<Text> = [
  "AVA T. Y. A Tawny, “WAY” off: f ( fifty ) waffles—office… P. A r. J 'Y'",
  "i l i . l i l i ! l i l i l i l i l i l i l i l i l i l i l i l i l i l i l i l",
  "Zoë Ångström, e\u{301}migre\u{301} Ελένη Жанна 東京物語 🐕 👩‍🚀 ❤️ ½ №5",
  "Meet שלום עולם (and) مرحبا بالعالم، 12 times",
  "9\u{a0}pm co\u{ad}operate em\u{2003}space zero\u{200b}width a\u{202f}b",
  "line\u{2028}end para\u{2029}end next\u{85}line soft\u{b}return page\u{c}break bell\u{7}s",
]

fn open_window(width: Int) -> BrowserTab {
  tab = open_tab("/")
  tab.resize(width, 900)
  tab
}

fn load(tab: BrowserTab, program: Program, screens: [Screen], typeface: Typeface) {
  var work = Workspace([program])
  work.typeface = typeface
  for _ in Color.all { work.add_screen() }
  for color in Color.all {
    match screens.first_where(it => it.color == color) {
      some(screen) => work.set_screen(screen)
      none => work.remove_screen(color)
    }
  }

  helpers.store(tab, json.encode(work))
}

fn sized(color: Color, width: Int, lines: Int, type_size: Int) -> Screen {
  Screen { color, name: color.name, layout: Layout.all[Int(color) % 3], width, lines, type_size }
}

// Returns the share of the box's width that its widest line fills.
fn expect_drawn_inside(tab: BrowserTab, screen: Screen) -> ignorable F64 {
  name = screen.color.name
  (box, scene) = (tab.bounding_box(css("#box-{name}")), tab.bounding_box(css(".ink-{name} .scene")))

  // A scene hides whatever is outside it.
  expect scene.x <= box.x and box.x + box.width <= scene.x + scene.width
  expect scene.y <= box.y and box.y + box.height <= scene.y + scene.height

  var widest = 0.0
  for line in tab.bounding_boxes(css("#box-{name} .line")) {
    expect box.x <= line.x and line.x + line.width <= box.x + box.width + rounding
    expect box.y <= line.y and line.y + line.height <= box.y + box.height + rounding
    widest = max(widest, line.width)
  }

  widest / box.width
}

test "a box of just the width that the page asks for is filled, and not overfilled" {
  set_time_limit(300s)
  (typeface, window) = each((Typeface.sans, 390), (:narrow, 1440), (:wide, 390), (:serif, 1440))
  screens = [sized(:amber, 80, 1, 16), sized(:rose, 80, 2, 48)]
  tab = open_window(window)
  for text in awkward_texts {
    load(tab, Program { text }, screens, typeface)
    for screen in screens {
      tab.click(css(".ink-{screen.name} .remedies button", showing: "px"))
      expect expect_drawn_inside(tab, screen) > 0.97
    }
  }
}

// The corners of what a screen's settings allow, and then some sizes in between.
fn screens_for(round: Int) -> List<Screen> {
  if round == 0 {
    return [
      sized(:amber, 80, 16, 16),
      sized(:rose, 80, 1, 48),
      sized(:aqua, 1800, 1, 16),
      sized(:lime, 1800, 16, 48),
      sized(:violet, 1800, 1, 48),
      sized(:coral, 320, 16, 48),
    ]
  }

  var dice = random.new(round)
  var screens = List<Screen>()
  for color in Color.all {
    screens.push(sized(color, 80 + dice.below(1000), 1 + dice.below(8), 16 + dice.below(33)))
  }

  screens
}

test "at any size, the lines are inside their box, and have the words that are copied" {
  set_time_limit(300s)
  (tab, programs) = (open_window(each(390, 1440)), samples.first_workspace().programs)
  var drawn = 0, reported = 0
  for round in 0..8 {
    screens = screens_for(round)
    load(tab, programs[round % 3], screens, Typeface.all[round % 4])
    for screen in screens {
      lines = helpers.lines_on(tab, screen.name)
      expect lines.is_empty() == (tab.count(css(".ink-{screen.name} .report")) == 1)
      if lines.is_empty() {
        reported += 1
        continue
      }

      drawn += 1
      expect_drawn_inside(tab, screen)
      tab.click("Copy the text of {screen.name}")
      expect tab.copied() == lines.join(" ").replace("— ", "—")
    }
  }

  expect drawn >= 30 and reported >= 1
}
