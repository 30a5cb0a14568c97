import test_tabs { css, open_tab }
import ./helpers {
  EvenRuler, home, inspect, lines_on, open_programs, program_with, select, start_with, underlined,
}
import ./state/ruler { Ruler }

with test_tabs, Ruler = EvenRuler {}

// This takes four of the tile's lines, and three without either of its long phrases.
const story = "Mara, a retired café detective, returns to the island that she once swore to forget."

test "making a phrase optional lets the text fit the tile" {
  set_time_limit(120s)
  tab = start_with(story)
  expect lines_on(tab, "Tile") == [] and tab.is_disabled("Make optional")

  // A selection is widened to whole words.
  select(tab, "a retired café det")
  tab.click("Make optional")
  expect lines_on(tab, "Tile")
    == ["Mara returns to the island", "that she once swore to", "forget."]
  expect underlined(tab, "amber", "dropped") == ["a retired café detective"]
  expect underlined(tab, "rose", "kept") == ["a retired café detective"]
  expect tab.is_disabled("Make optional")
}

test "a selection that's half in a phrase is refused, and one inside it is nested" {
  set_time_limit(120s)
  tab = start_with(story)
  select(tab, "a retired café detective")
  tab.click("Make optional")
  select(tab, "detective, returns")
  expect tab.is_disabled("Make optional") and tab.is_disabled("Give a shorter wording")
  expect tab.is_visible("Select all or none of “a retired café detective”.")

  select(tab, "café")
  tab.click("Make optional")
  expect tab.texts(css(".run")) == ["a retired", "café", "detective"]
  expect tab.texts(css(".run.current")) == ["café"]
  expect tab.texts(css(".ink-aqua .line .current")) == ["café"]
}

test "a word is marked by itself where a soft line break or an em space follows it" {
  set_time_limit(120s)
  space = each("\u{2028}", "\u{b}", "\u{2003}")
  tab = start_with("Mara comes home.{space}He left a map.")
  select(tab, "home")
  tab.click("Make optional")
  tab.type("Pin on Details", "Dropped")
  expect tab.texts(css(".run")) == ["home"]
  expect lines_on(tab, "Details") == ["Mara comes. He left a map."]
}

test "punctuation alone can't be marked" {
  tab = start_with("Mara, go.")
  select(tab, ", ")
  expect tab.is_disabled("Make optional")
}

test "the stars decide which of two phrases the tile keeps" {
  set_time_limit(120s)
  tab = start_with(story)
  select(tab, "a retired café detective")
  tab.click("Make optional")
  select(tab, "that she once swore to forget")
  tab.click("Make optional")

  tab.click("4 stars")
  expect tab.is_visible("Important · 80 points")
  expect lines_on(tab, "Tile")[0] == "Mara returns to the island"
  expect tab.texts(css(".ink-amber .score span"))[0] == "80 of 120 points"

  tab.click("2 stars")
  expect lines_on(tab, "Tile") == ["Mara, a retired café", "detective, returns to the", "island."]
  expect tab.texts(css(".fates li")) == ["Tile: dropped", "Banner: kept", "Details: kept"]
}

test "a shorter wording is used once it has words, and only where it's needed" {
  set_time_limit(120s)
  tab = start_with(story)
  select(tab, "returns to the island that she once swore to forget")
  tab.click("Give a shorter wording")
  expect tab.is_focused("Wording 1") and not tab.is_checked("May be dropped")
  expect lines_on(tab, "Tile") == []

  tab.type("Wording 1", "goes home")
  expect lines_on(tab, "Tile") == ["Mara, a retired café", "detective, goes home."]
  expect lines_on(tab, "Banner").join(" ") == story

  tab.click("Add a shorter wording")
  tab.type("Wording 2", "returns to her island")
  expect tab.texts(css(".worth")) == ["23 points", "28 points"]
  expect lines_on(tab, "Tile")[1..] == ["detective, returns to her", "island."]

  tab.click("Remove wording 1")
  expect tab.value("Wording 1") == "returns to her island"
  tab.click("Remove wording 1")
  expect lines_on(tab, "Tile") == []
}

test "a wording's last period counts toward its length" {
  set_time_limit(120s)
  tab = open_programs([program_with(home)], 1800)
  inspect(tab, "He left a map")
  tab.click("Add a shorter wording")
  tab.type("Wording 1", "He hid a map.")
  expect tab.texts(css(".worth")) == ["39 points"]
  expect tab.texts(css(".wordings .warning")) == ["That's no shorter than the phrase itself."]
  tab.type("Wording 1", "He hid a map")
  expect tab.texts(css(".worth")) == ["38 points"] and tab.count(css(".wordings .warning")) == 0
}

test "a wording that begins with a period has a warning under its own field" {
  set_time_limit(120s)
  tab = start_with("She runs and he follows.")
  select(tab, "and he follows")
  tab.click("Give a shorter wording")
  tab.click("Add a shorter wording")
  tab.type("Wording 1", ". he follows")
  tab.type("Wording 2", ".NET")
  warning = "A period, “!” or “?” at the start of a wording is left out."
  expect tab.texts(css(".wordings .warning")) == [warning]
  expect tab.texts(css(".input:first-child + .warning")) == [warning]

  tab.type("Wording 1", "...and waits")
  expect tab.texts(css(".wordings .warning")) == []
}

test "the caret picks the innermost phrase, and unmarking the outer one leaves it" {
  tab = open_tab("/")
  select(tab, "retired")
  tab.press("left")
  expect tab.texts(css(".quote")) == ["“retired”"]
  tab.click("Inside “a retired detective with a failing memory”")
  expect tab.value("Wording 1") == "an ex-cop"
  tab.click("Unmark")
  expect tab.texts(css(".quote")) == []
  expect tab.texts(css(".run"))[2..5] == ["Voss", "retired", "with a failing memory"]
}

test "the writer sees the mended join, and can overrule its comma" {
  tab = start_with("Tom, a spy, runs far from home.")
  select(tab, "a spy")
  tab.click("Make optional")
  expect tab.texts(css(".excerpt")) == ["Tom runs far from …"]
  tab.click("Comma")
  expect tab.texts(css(".excerpt")) == ["Tom, runs far from …"]
  tab.click("May be dropped")
  expect tab.is_visible("It's required until it has a shorter wording, or may be dropped.")
}

test "Period keeps two sentences apart, and is saved and undone like any other choice" {
  set_time_limit(120s)
  rest = "Contains strong language and some scenes of peril."
  tab = start_with("Starring Ana Ruiz and Sam Cole Jr. {rest}")
  select(tab, "and Sam Cole Jr.")
  tab.click("Make optional")
  tab.click("Period")
  expect tab.texts(css(".excerpt")) == ["Starring Ana Ruiz. Contains strong language …"]
  tab.click("Undo")
  expect lines_on(tab, "Tile").join(" ") == "Starring Ana Ruiz {rest}"
  tab.click("Redo")
  tab.reload()
  expect lines_on(tab, "Tile").join(" ") == "Starring Ana Ruiz. {rest}"
  tab.click("Copy the text of Tile")
  expect tab.copied() == "Starring Ana Ruiz. {rest}"
}

test "suggestions are marked in one step, and asking twice adds nothing" {
  tab = start_with("Mara, a spy, finally quits.")
  tab.click("Suggest phrases")
  expect tab.is_visible("Marked 2 phrases. Check that each screen still reads well.")
  tab.click("Suggest phrases")
  expect tab.is_visible("Nothing more stands out as optional.")
  expect tab.texts(css(".run")) == ["a spy", "finally"]
  tab.click("Undo")
  expect tab.texts(css(".run")) == [] and lines_on(tab, "Tile") == ["Mara, a spy, finally quits."]
}

test "a phrase's ends move with its wordings, but not into another phrase" {
  tab = open_tab("/")
  tab.click("from a North Sea lighthouse")
  tab.click("End a word later")
  tab.click("Start a word later")
  expect tab.texts(css(".quote")) == ["“a North Sea lighthouse, Mara”"]
  expect tab.value("Wording 1") == "at sea" and tab.count(css(".ledger .phrase")) == 13

  // It can take in the whole of "Voss", but not just the first word of the phrase after that.
  tab.click("End a word later")
  expect tab.is_disabled("End a word later")
}

test "a space that's deleted and typed again leaves the required word after it required" {
  tab = start_with("A sad spy runs.")
  select(tab, "sad")
  tab.click("Make optional")
  select(tab, "spy")
  tab.press("left")
  tab.press("backspace")
  tab.press("space")
  expect tab.value("Description") == "A sad spy runs." and tab.texts(css(".run")) == ["sad"]
}
