import ../helpers { quotes }
import ./ties { Link, Pin, Ties }

// The spans count words as format 1 did. "_" is a no-break space, and "~" an em space.
fn older_program(text: Str, spans: [(Size, Size)]) -> Program {
  Program {
    text: text.replace("_", "\u{a0}").replace("~", "\u{2003}"),
    phrases: spans.map(((from, to)) => Phrase { span: Span { from, to } }),
  }
}

test "each phrase keeps its words, whether words have been parted or gone ahead of it" {
  for (text, from, to, quote) in [
    ("Go home.~He left a map.", 3, 5, "a map"),
    ("Go home.~He left a map.", 1, 2, "home.\u{2003}He"),
    ("_ Go _ _ home._ He left.", 4, 6, "home.\u{a0} He"),
    ("Ask Dr._Lee~(now) or never.", 2, 4, "or never"),
    ("¿ Y Tom? ¡…Ya no! ¿Pero quién?", 6, 7, "Pero"),
  ] {
    expect quotes(renumbered(older_program(text, [(Size(from), Size(to))])).blurb()) == [quote]
  }
}

test "links and pins move with their phrases, and go with one that was only a space" {
  var program = older_program("Go~far~now _ and hide.", [(1, 2), (2, 3), (3, 4)])
  (space, first, second) =
    (program.phrases[0].span, program.phrases[1].span, program.phrases[2].span)
  for span in [space, first] {
    expect program.ties.add_link(Link { phrase: second, needed: span })
    program.ties.set_pin(span, :aqua, :dropped)
  }

  moved = renumbered(program)
  (and_word, hide) = (Span { from: 3, to: 4 }, Span { from: 4, to: 5 })
  expect quotes(moved.blurb()) == ["and", "hide"]
  expect moved.ties.links == [Link { phrase: hide, needed: and_word }]
  expect moved.ties.pins == [Pin { phrase: and_word, screen: :aqua, setting: :dropped }]
}
