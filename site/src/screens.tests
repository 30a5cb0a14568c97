import test_tabs { BrowserTab, css, open_tab }
import ./helpers { EvenRuler, lines_on, open_programs, program_with, select, start_with }
import ./state/ruler { Ruler }

with test_tabs, Ruler = EvenRuler {}

test "a box that's too small offers the least that would do" {
  tab = start_with(
    "Mara, a retired café detective, returns to the island that she once swore to forget."
  )
  tab.click("Give Tile 4 lines")
  expect lines_on(tab, "Tile").size == 4
  tab.click("Undo")

  // The first line has 31 characters of 14 pixels each.
  tab.click("Widen Tile to 434 px")
  expect lines_on(tab, "Tile") == [
    "Mara, a retired café detective,",
    "returns to the island that she",
    "once swore to forget.",
  ]
}

test "more lines aren't offered for a word that's too wide" {
  tab = start_with("x".repeat(30))
  expect tab.texts(css(".remedies button")) == ["420 px"]
}

test "a box that needs both more width and more lines offers neither" {
  tab = open_programs([program_with("Unquestionably ".repeat(20))], 80)
  expect tab.texts(css(".ink-amber .report")) == ["The required text doesn't fit."]
  expect tab.texts(css(".ink-amber .remedies")) == ["Mark more of it as optional."]
  expect tab.count(css(".remedies button")) == 0 and tab.is_visible("Tile (too small)")
}

test "a wording's opening mark takes room in the box" {
  set_time_limit(120s)
  tab = start_with("She wants one thing, and that is revenge.")
  select(tab, "and that is revenge")
  tab.click("Give a shorter wording")
  tab.type("Wording 1", ": revenge")
  tab.click("Set up Tile")
  for (field, value) in [("Lines", "1"), ("Width (px)", "406")] {
    tab.type(field, value)
    tab.press("enter")
  }

  expect lines_on(tab, "Tile") == ["She wants one thing: revenge."]
  expect tab.texts(css(".worth")) == ["29 points"]

  tab.type("Width (px)", "405")
  tab.press("enter")
  expect tab.texts(css(".ink-amber .report")) == ["The required text doesn't fit."]
  expect tab.texts(css(".ink-amber .remedies button")) == ["2 lines", "406 px"]
}

test "a screen that's left with no words says so" {
  tab = start_with("x".repeat(30))
  select(tab, "x")
  tab.click("Make optional")
  expect tab.texts(css(".report")) == ["Nothing fits, so this is blank."]
}

test "dragging a box's edge refits its text, and is one step however slow it is" {
  tab = open_tab("/")
  box = css("#box-rose")
  half = tab.bounding_box(box).width / 2.0
  tab.hover("Width of Banner")
  tab.pointer_down()
  tab.point_at(box, 1.5 * half, 10.0)
  test_tabs.wait(5s)
  tab.point_at(box, half + 5.0, 10.0)
  tab.pointer_up()
  expect tab.texts(css(".ink-rose .size")) == ["490 px × 2 lines"]
  expect lines_on(tab, "Banner")
    == ["When her brother vanishes at sea,", "Mara Voss, a detective, goes home."]

  tab.click("Undo")
  expect tab.texts(css(".ink-rose .size")) == ["980 px × 2 lines"] and tab.is_disabled("Undo")
}

test "a drag stops at the least width, and Escape puts the edge back" {
  tab = open_tab("/")
  tab.hover("Width of Banner")
  tab.pointer_down()
  tab.point_at(css("#box-rose"), -50.0, 10.0)
  expect tab.texts(css(".ink-rose .size")) == ["80 px × 2 lines"]
  tab.press("escape")
  tab.pointer_up()
  expect tab.texts(css(".ink-rose .size")) == ["980 px × 2 lines"]
}

test "a canceled drag leaves nothing to undo, and Redo still works" {
  tab = open_tab("/")
  tab.press_in("Lines of Tile", "down")
  tab.click("Undo")
  tab.hover("Width of Banner")
  tab.pointer_down()
  tab.point_at(css("#box-rose"), 200.0, 10.0)
  tab.press("escape")
  tab.pointer_up()
  expect tab.texts(css(".ink-rose .size")) == ["980 px × 2 lines"] and tab.is_disabled("Undo")
  tab.click("Redo")
  expect tab.texts(css(".ink-amber .size")) == ["400 px × 4 lines"]
}

type Canceling = escape | going_back | interrupted_touch

fn drag_and_cancel(tab: BrowserTab, edge: Str, canceling: Canceling) {
  (box, sizes) = (css("#box-rose"), tab.texts(css(".size")))
  (handle, wall) = (tab.bounding_box(edge), tab.bounding_box(css(".wall")))
  if canceling == :interrupted_touch {
    tab.finger_down(edge, 10.0, 10.0)
    tab.finger_move(box, 200.0, 90.0)
  } else {
    tab.point_at(edge, 10.0, 10.0)
    tab.pointer_down()
    tab.point_at(box, 200.0, 90.0)
  }

  expect tab.texts(css(".size")) != sizes
  match canceling {
    :escape => tab.press("escape")
    :going_back => tab.point_at(css(".wall"), handle.x + 10.0 - wall.x, handle.y + 10.0 - wall.y)
    :interrupted_touch => tab.cancel_touch()
  }

  if canceling != :interrupted_touch { tab.pointer_up() }
  expect tab.texts(css(".size")) == sizes
}

test "however a drag of either edge comes to nothing, each step is still there, in order" {
  set_time_limit(120s)
  edge = each("Width of Banner", "Lines of Banner")
  tab = open_tab("/")
  for _ in 0..2 { tab.press_in("Lines of Tile", "down") }
  tab.click("Undo")
  for canceling in Canceling.all {
    drag_and_cancel(tab, edge, canceling)
    for (button, lines) in [("Undo", 3), ("Redo", 4), ("Redo", 5), ("Undo", 4)] {
      tab.click(button)
      expect tab.texts(css(".size"))[..2] == ["400 px × {lines} lines", "980 px × 2 lines"]
      expect tab.is_disabled("Undo") == (lines == 3) and tab.is_disabled("Redo") == (lines == 5)
    }
  }
}

test "a canceled drag doesn't take away another tab's Undo" {
  other = start_with("From the other tab.")
  drag_and_cancel(open_tab("/"), "Width of Banner", :escape)
  test_tabs.wait(1s)
  expect not other.is_disabled("Undo")
}

test "a screen that's taken away in the middle of a drag comes back at its own size" {
  tab = open_tab("/")
  tab.resize(2000, 900)
  tab.click("Add a screen")
  tab.press("escape")
  tab.hover("Width of Screen 4")
  tab.pointer_down()
  tab.point_at(css("#box-lime"), 100.0, 10.0)
  expect tab.texts(css(".ink-lime .size")) != ["560 px × 3 lines"]
  tab.press("ctrl+z")
  tab.pointer_up()
  expect tab.count(css(".monitor")) == 3
  tab.click("Redo")
  expect tab.texts(css(".ink-lime .size")) == ["560 px × 3 lines"]
}

test "the arrow keys change a box by a line" {
  tab = open_tab("/")
  tab.press_in("Lines of Tile", "down")
  expect tab.texts(css(".ink-amber .size")) == ["400 px × 4 lines"]
  for _ in 0..5 { tab.press("up") }
  expect tab.texts(css(".ink-amber .size")) == ["400 px × 1 line"]
}

test "a new screen gets its own version, size and underline" {
  tab = open_tab("/")
  tab.click("Add a screen")
  tab.type("Name", "Ticker")
  for (field, value) in [("Type (px)", "20"), ("Width (px)", "420"), ("Lines", "1")] {
    tab.type(field, value)
    tab.press("enter")
  }

  expect lines_on(tab, "Ticker") == ["When her brother vanishes, Mara goes home."]
  expect helpers.underlined(tab, "lime", "shortened")
    == ["returns to the island she swore to forget"]
}

test "a width that's typed is kept when the writer clicks back into the description" {
  tab = open_tab("/")
  tab.click("Set up Tile")
  tab.press_in("Width (px)", "ctrl+a")
  for key in ["6", "0", "0"] { tab.press(key) }
  tab.click("Description")
  expect tab.texts(css(".ink-amber .size")) == ["600 px × 3 lines"]
}

test "however the settings are left, a whole size is kept, unless that's by Escape" {
  set_time_limit(120s)
  (field, typed) =
    each(("Width (px)", "1200"), ("Lines", "12"), ("Type (px)", "20"), ("Character limit", "300"))
  tab = open_tab("/")
  tab.click("Set up Tile")
  before = tab.value(field)
  for way_out in ["enter", "tab", "Title", "Export", "escape"] {
    // One more digit is out of range, though what was typed on the way there wasn't.
    for digits in [typed + "0", typed] {
      tab.press_in(field, "ctrl+a")
      for digit in digits.chars { tab.press("{digit}") }
      if way_out is "Title" | "Export" { tab.click(way_out) } else { tab.press(way_out) }
      is_kept = digits == typed and way_out != "escape"
      tab.click("Title")
      tab.click("Set up Tile")
      expect tab.value(field) == if is_kept { typed } else { before }
      if is_kept {
        tab.click("Undo")
        tab.click("Set up Tile")
      }
    }
  }
}

test "a size that's blank or out of range changes nothing" {
  tab = open_tab("/")
  tab.click("Set up Tile")
  tab.type("Width (px)", each("", "5", "99999"))
  tab.press("enter")
  expect tab.texts(css(".ink-amber .size")) == ["400 px × 3 lines"] and tab.is_disabled("Undo")
  tab.press("tab")
  expect tab.value("Width (px)") == "400"
}

test "there's always a screen, and never more of them than colors" {
  tab = open_tab("/")
  for name in ["Tile", "Details"] {
    tab.click("Set up {name}")
    tab.click("Remove this screen")
  }

  expect tab.texts(css(".monitor h2")) == ["Banner"]
  tab.click("Set up Banner")
  expect tab.is_disabled("Remove this screen")
  for _ in 0..5 { tab.click("Add a screen") }
  expect tab.count(css(".monitor")) == 6 and tab.is_disabled("Add a screen")
}

test "another typeface is measured afresh" {
  tab = start_with("Mara returns to the island.")
  tab.type("Typeface", "Wide")
  expect lines_on(tab, "Tile") == ["Mara returns", "to the island."]
}
