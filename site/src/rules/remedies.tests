// The cases that links, pins and limits were specified by, in a box whose characters are 14 px
// wide.
import ../helpers { cast, home, map, map_needs_tom, tom }
import ./notation { parse }
import ./outcome { Outcome }
import ./phrase { Span }
import ./ties { Link, Pin, Setting }

fn pin(phrase: Span, setting: Setting) -> Pin { Pin { phrase, screen: :amber, setting } }

// The box's text, or else all that it asks for.
fn verdict(
  marked: Str,
  width: Width,
  links: [Link] = [],
  pins: [Pin] = [],
  lines: Lines = 1,
  limit: Limit? = none,
) -> Text {
  galley = Galley(parse(marked), texts => texts.map(it => u32(500 * it.char_count())))
  screen = Screen { color: :amber, name: "", layout: :tile, width, lines, type_size: 28, limit }
  terms = Terms { links, pins }
  match Outcome(galley, screen, terms) {
    :shown(version) | :blank(version) => version.text()
    :reported(problem) => {
      remedy = Remedy(galley, screen, terms, problem)
      expect needs_both(galley, screen, terms) == (remedy == :box_and_limit)
      in_words(remedy)
    }
  }
}

fn in_words(remedy: Remedy) -> Text {
  match remedy {
    :any_of(Offers { lines, width, limit }) => [
      lines.map(it => "{it} lines"),
      width.map(it => "{it} px"),
      limit.map(it => "{it} characters"),
    ]
      .filter_map(it => it)
      .join(" or ")
    :box_and_limit => "both"
    :fewer_required_words => "fewer words"
    :other_pins => "conflict"
  }
}

test "a phrase is only shown with what it needs, even in a circle" {
  expect verdict(home, 490) == "Mara comes home. He left a map."
  expect verdict(home, each(490, 615), [map_needs_tom]) == "Mara comes home. Tom is gone."
  expect verdict(home, 616, [map_needs_tom]) == "Mara comes home. Tom is gone. He left a map."
  expect verdict(home, 490, [map_needs_tom, Link { phrase: tom, needed: map }])
    == "Mara comes home. Starring Ann Lee."
}

test "a pinned phrase is shown ahead of better ones, or the box asks for room for it" {
  pins = [pin(cast, :shown)]
  expect verdict(home, 616, [map_needs_tom], pins) == "Mara comes home. Starring Ann Lee."
  expect verdict(home, 475, [map_needs_tom], pins) == "2 lines or 476 px"
}

test "dropping a phrase drops what needs it, and pinning that too is a conflict" {
  expect verdict(home, 1800, [map_needs_tom], [pin(tom, :dropped)])
    == "Mara comes home. Starring Ann Lee."
  expect verdict(home, 1800, [map_needs_tom], [pin(tom, :dropped), pin(map, :shown)]) == "conflict"
}

test "a phrase that may not be dropped brings what it needs" {
  expect verdict(home.replace("[3 ", "[3! "), 615, [map_needs_tom]) == "2 lines or 616 px"
}

test "a wording's link limits only that wording" {
  marked = "[1 Mara Voss comes home]. [3! The detective|She] hunts a killer."
  links = [Link { phrase: Span { from: 4, to: 6 }, wording: 0, needed: Span { from: 0, to: 4 } }]
  expect verdict(marked, 280) == "She hunts a killer."
  expect verdict(marked, 280, links) == "2 lines or 406 px"
  expect verdict(marked, 406, links) == "The detective hunts a killer."
  expect verdict(marked, 280, links, lines: 2) == "The detective hunts a killer."
}

test "a nested pin keeps the phrase round it, unless it's Dropped" {
  marked = "Mara, [3 a [3 retired] detective|an ex-cop], returns."
  (outer, retired) = (Span { from: 1, to: 4 }, Span { from: 2, to: 3 })
  expect verdict(marked, 489, pins: [pin(retired, :shown)]) == "2 lines or 490 px"
  expect verdict(marked, 1800, pins: [pin(retired, :dropped)]) == "Mara, a detective, returns."
  expect verdict(marked, 1800, pins: [pin(retired, :dropped), pin(outer, :wording(0))])
    == "Mara, an ex-cop, returns."
  expect verdict(marked, 1800, pins: [pin(retired, :kept), pin(outer, :wording(0))]) == "conflict"
  expect verdict(marked, 400, pins: [pin(outer, :kept)]) == "Mara, a detective, returns."
}

test "a pin to a blank wording is a conflict" {
  expect verdict("Go [3 far| ].", 1800, pins: [pin(Span { from: 1, to: 2 }, :wording(0))])
    == "conflict"
}

test "a pin that's too long for the largest box is no conflict" {
  marked = "Go [3 {"x".repeat(200)}]."
  expect verdict(marked, 1800, pins: [pin(Span { from: 1, to: 2 }, :kept)]) == "fewer words"
}

test "a limit is met under the links and pins, or the box asks for the least that would be" {
  (links, pins) = ([map_needs_tom], [pin(cast, :shown)])
  expect verdict(home, 1800, limit: each(1, 15)) == "16 characters"
    and verdict(home, 1800, limit: 16) == "Mara comes home."
  expect verdict(home, 1800, links, limit: 43) == "Mara comes home. Tom is gone."
  expect verdict(home, 1800, links, pins, limit: 43) == "Mara comes home. Starring Ann Lee."
  expect verdict(home, 1800, links, pins, limit: 33) == "34 characters"
  expect verdict(home, 1800, links, [pin(tom, :dropped), pin(map, :shown)], limit: 5) == "conflict"
}

test "a limit counts the code points of the text as it's mended" {
  marked = "An [3 old] café owner waits…"
  expect verdict(marked, 1800, limit: 24) == "An old café owner waits…"
  expect verdict(marked, 1800, limit: each(23, 19)) == "A café owner waits…"
  expect verdict(marked, 1800, limit: 18) == "19 characters"
  expect verdict("Cafe\u{301} 🐕", 1800, limit: 6) == "7 characters"

  // The capital of "ß" is two letters.
  expect verdict("[3 So] ßa", 1800, limit: 2) == "3 characters"
}

test "a size or a limit is only offered if it would do alone" {
  expect verdict(home, 223, limit: 16) == "2 lines or 224 px"
  expect verdict(home, 224, limit: 15) == "16 characters"
  expect verdict(home, 223, limit: 15) == "both"

  // This needs more lines and more width, but its limit will do.
  expect verdict("{"x".repeat(100)} {"x".repeat(100)}", 400, limit: 201) == "fewer words"
}

test "no limit over 2000 is offered" {
  (last, needed) = each(("x", some(2000)), ("xx", none))
  galley = Galley(parse("x".repeat(1999) + last), texts => texts.map(_ => u32(1)))
  screen = Screen {
    color: :amber,
    name: "",
    layout: :tile,
    width: 80,
    lines: 1,
    type_size: 28,
    limit: 9,
  }

  expect limit_needed(galley, screen, Terms {}) == needed
  expect limit_needed(galley, Screen { ..screen, limit: none }, Terms {}) is none
}
