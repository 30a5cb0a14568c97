import test_tabs { css, open_tab }
import ./helpers {
  EvenRuler, Row, exported_rows, lines_on, open_file, select, start_with, workspace_file,
}
import ./state/ruler { Ruler }

with test_tabs, Ruler = EvenRuler {}

const tile_text =
  "When her brother vanishes, Mara, an ex-cop, goes home. She finds a town of liars."

test "a screen's version is copied without its line breaks" {
  tab = open_tab("/")
  tab.click("Copy the text of Tile")
  expect tab.copied() == tile_text
}

test "the spreadsheet has each program on each screen, and says which don't fit" {
  word = "x".repeat(30)
  tab = start_with(word)
  expect tab.is_disabled("Copy the text of Tile")
  rows = exported_rows(tab)
  expect rows.size == 9
  expect rows[..2] == [
    Row {
      program: "The Salt Line",
      screen: "Tile",
      width: 400,
      lines: 3,
      fits: "no",
      text: "",
      limit: "",
    },
    Row {
      program: "The Salt Line",
      screen: "Banner",
      width: 980,
      lines: 2,
      fits: "yes",
      text: word,
      limit: "",
    },
  ]
  tab.click(test_tabs.role(:tab, "The Long Dry"))
  expect rows[6].text == lines_on(tab, "Tile").join(" ")
}

test "the spreadsheet says no for a box that's left blank, and for a program with no words" {
  set_time_limit(120s)
  sentence = "Extraordinary adventures await."
  tab = start_with(sentence)
  select(tab, sentence)
  tab.click("Make optional")
  for (screen, width, lines) in [("Tile", "100", "1"), ("Banner", "900", "2")] {
    tab.click("Set up {screen}")
    for (field, value) in [("Width (px)", width), ("Lines", lines)] {
      tab.type(field, value)
      tab.press("enter")
    }

    tab.press("escape")
  }

  expect tab.texts(css(".report")) == ["Nothing fits, so this is blank."]
  tab.click("New program")
  expect tab.texts(css(".report")) == []

  rows = exported_rows(tab)
  expect rows[..2].map(it => (it.width, it.lines, it.fits, it.text))
    == [(100, 1, "no", ""), (900, 2, "yes", sentence)]
  expect rows[9..].map(it => (it.fits, it.text)) == [("no", ""), ("no", ""), ("no", "")]
}

test "a workspace file moves the work to another browser, where opening it can be undone" {
  home = open_tab("/")
  home.type("Title", "Salt")
  file = workspace_file(home)

  office = open_tab("/", browser: "office")
  office.type("Description", "Mine.")
  open_file(office, file)
  expect office.value("Title") == "Salt" and lines_on(office, "Tile").join(" ") == tile_text
  office.click("Undo")
  expect lines_on(office, "Tile") == ["Mine."]
}

test "any other file is refused, and nothing is lost" {
  tab = open_tab("/")
  open_file(tab, each("Hello", `{"programs":[],"screens":[]}`))
  expect tab.is_visible("That isn't a workspace that this page saved.") and tab.is_disabled("Undo")
}

test "an awkward text is drawn, copied and exported as it was typed, but never as a formula" {
  set_time_limit(120s)
  tab = open_tab("/")
  for (typed, exported) in [
    (`Zoë, "the spy"; Tom 🐕`, `Zoë, "the spy"; Tom 🐕`),
    ("“Run”—now… (or not).", "“Run”—now… (or not)."),
    ("Tom, @home", "Tom, @home"),
    ("@home with Tom", "'@home with Tom"),
    ("=1+1 is a quiz.", "'=1+1 is a quiz."),
  ] {
    tab.type("Description", "")
    tab.paste("Description", typed)
    tab.click("Copy the text of Tile")
    expect lines_on(tab, "Tile") == [typed] and tab.copied() == typed
    expect exported_rows(tab)[0].text == exported
  }
}
