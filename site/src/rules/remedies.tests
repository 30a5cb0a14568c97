// The cases that links, pins and limits were specified by, in a box whose characters are 14 px
// wide.
import ../helpers { cast, home, map, map_needs_tom, tom }
import ./notation { parse }
import ./phrase { Span }
import ./ties { Link, Pin, Setting }

fn pin(phrase: Span, setting: Setting) -> Pin { Pin { phrase, screen: :amber, setting } }

// The box's text, or else what it asks for.
fn outcome(
  marked: Str,
  width: Width,
  links: [Link] = [],
  pins: [Pin] = [],
  lines: Lines = 1,
) -> Text {
  galley = Galley(parse(marked), texts => texts.map(it => u32(500 * it.char_count())))
  screen = Screen { color: :amber, name: "", layout: :tile, width, lines, type_size: 28 }
  terms = Terms { links, pins }
  if galley.fit(screen.room(), terms) is some(version) { return version.text() }
  if galley.has_conflict(terms) { return "conflict" }
  (taller, wider) = (lines_needed(galley, screen, terms), width_needed(galley, screen, terms))
  "{taller else 0} lines or {wider else 0} px"
}

test "a phrase is only shown with what it needs, even in a circle" {
  expect outcome(home, 490) == "Mara comes home. He left a map."
  expect outcome(home, each(490, 615), [map_needs_tom]) == "Mara comes home. Tom is gone."
  expect outcome(home, 616, [map_needs_tom]) == "Mara comes home. Tom is gone. He left a map."
  expect outcome(home, 490, [map_needs_tom, Link { phrase: tom, needed: map }])
    == "Mara comes home. Starring Ann Lee."
}

test "a pinned phrase is shown ahead of better ones, or the box asks for room for it" {
  pins = [pin(cast, :shown)]
  expect outcome(home, 616, [map_needs_tom], pins) == "Mara comes home. Starring Ann Lee."
  expect outcome(home, 475, [map_needs_tom], pins) == "2 lines or 476 px"
}

test "dropping a phrase drops what needs it, and pinning that too is a conflict" {
  expect outcome(home, 1800, [map_needs_tom], [pin(tom, :dropped)])
    == "Mara comes home. Starring Ann Lee."
  expect outcome(home, 1800, [map_needs_tom], [pin(tom, :dropped), pin(map, :shown)]) == "conflict"
}

test "a phrase that may not be dropped brings what it needs" {
  expect outcome(home.replace("[3 ", "[3! "), 615, [map_needs_tom]) == "2 lines or 616 px"
}

test "a wording's link limits only that wording" {
  marked = "[1 Mara Voss comes home]. [3! The detective|She] hunts a killer."
  links = [Link { phrase: Span { from: 4, to: 6 }, wording: 0, needed: Span { from: 0, to: 4 } }]
  expect outcome(marked, 280) == "She hunts a killer."
  expect outcome(marked, 280, links) == "2 lines or 406 px"
  expect outcome(marked, 406, links) == "The detective hunts a killer."
  expect outcome(marked, 280, links, lines: 2) == "The detective hunts a killer."
}

test "a nested pin keeps the phrase round it, unless it's Dropped" {
  marked = "Mara, [3 a [3 retired] detective|an ex-cop], returns."
  (outer, retired) = (Span { from: 1, to: 4 }, Span { from: 2, to: 3 })
  expect outcome(marked, 489, pins: [pin(retired, :shown)]) == "2 lines or 490 px"
  expect outcome(marked, 1800, pins: [pin(retired, :dropped)]) == "Mara, a detective, returns."
  expect outcome(marked, 1800, pins: [pin(retired, :dropped), pin(outer, :wording(0))])
    == "Mara, an ex-cop, returns."
  expect outcome(marked, 1800, pins: [pin(retired, :kept), pin(outer, :wording(0))]) == "conflict"
  expect outcome(marked, 400, pins: [pin(outer, :kept)]) == "Mara, a detective, returns."
}

test "a pin to a blank wording is a conflict" {
  expect outcome("Go [3 far| ].", 1800, pins: [pin(Span { from: 1, to: 2 }, :wording(0))])
    == "conflict"
}

test "a pin that's too long for the largest box is no conflict" {
  marked = "Go [3 {"x".repeat(200)}]."
  expect outcome(marked, 1800, pins: [pin(Span { from: 1, to: 2 }, :kept)]) == "0 lines or 0 px"
}

// The text of a one-line box that has a limit, or else all that it asks for.
fn limited(
  marked: Str,
  limit: Limit,
  width: Width = 1800,
  links: [Link] = [],
  pins: [Pin] = [],
) -> Text {
  galley = Galley(parse(marked), texts => texts.map(it => u32(500 * it.char_count())))
  screen = Screen { color: :amber, name: "", layout: :tile, width, lines: 1, type_size: 28, limit }
  terms = Terms { links, pins }
  if galley.fit(screen.room(), terms) is some(version) { return version.text() }
  if galley.has_conflict(terms) { return "conflict" }
  if needs_both(galley, screen, terms) { return "both" }
  [
    lines_needed(galley, screen, terms).map(it => "{it} lines"),
    width_needed(galley, screen, terms).map(it => "{it} px"),
    limit_needed(galley, screen, terms).map(it => "{it} characters"),
  ]
    .filter_map(it => it)
    .join(" or ")
}

test "a limit is met under the links and pins, or the box asks for the least that would be" {
  (links, pins) = ([map_needs_tom], [pin(cast, :shown)])
  expect limited(home, each(1, 15)) == "16 characters" and limited(home, 16) == "Mara comes home."
  expect limited(home, 43, links: links) == "Mara comes home. Tom is gone."
  expect limited(home, 43, links: links, pins: pins) == "Mara comes home. Starring Ann Lee."
  expect limited(home, 33, links: links, pins: pins) == "34 characters"
  expect limited(home, 5, links: links, pins: [pin(tom, :dropped), pin(map, :shown)]) == "conflict"
}

test "a limit counts the code points of the text as it's mended" {
  marked = "An [3 old] café owner waits…"
  expect limited(marked, 24) == "An old café owner waits…"
  expect limited(marked, each(23, 19)) == "A café owner waits…"
  expect limited(marked, 18) == "19 characters"
  expect limited("Cafe\u{301} 🐕", 6) == "7 characters"

  // The capital of "ß" is two letters.
  expect limited("[3 So] ßa", 2) == "3 characters"
}

test "a size or a limit is only offered if it would do alone" {
  expect limited(home, 16, width: 223) == "2 lines or 224 px"
  expect limited(home, 15, width: 224) == "16 characters"
  expect limited(home, 15, width: 223) == "both"

  // This needs more lines and more width, but its limit will do.
  expect limited("{"x".repeat(100)} {"x".repeat(100)}", 201, width: 400) == ""
}

test "no limit over 2000 is offered" {
  (last, needed) = each(("x", some(2000)), ("xx", none))
  galley = Galley(parse("x".repeat(1999) + last), texts => texts.map(_ => u32(1)))
  screen = Screen {
    color: :amber,
    name: "",
    layout: :tile,
    width: 80,
    lines: 1,
    type_size: 28,
    limit: 9,
  }

  expect limit_needed(galley, screen, Terms {}) == needed
  expect limit_needed(galley, Screen { ..screen, limit: none }, Terms {}) is none
}
