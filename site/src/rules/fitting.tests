import codec
import random
import sha256
import tasks
import unicode
import ./highlight
import ./notation { parse }
import ./phrase { Importance, JoinMark, Phrase, Span }
import ./runs
import ./suggestions

// Every character is one unit wide.
fn typed(blurb: Blurb) -> Galley {
  Galley(blurb, texts => texts.map(it => u32(it.char_count())))
}

fn fitted(marked: Str, width: u32, lines: u32 = 1) -> Text? {
  version = try typed(parse(marked)).fit(Room { width, lines }, Terms {})
  version.lines.map(line => mending.text_of(version.pieces[line.from..line.to])).join("/")
}

const story = "Mara, [4 a [1 retired] detective|a cop], returns [2 at last]."

test "the version grows with the box" {
  expect fitted(story, 12) is none
  expect fitted(story, 13) == "Mara returns."
  expect fitted(story, 21) == "Mara, a cop, returns."
  expect fitted(story, 27) == "Mara, a detective, returns."
  expect fitted(story, 42) == "Mara, a detective, returns at last."
  expect fitted(story, 43) == "Mara, a retired detective, returns at last."
  expect fitted(story, 9, lines: 4) == "Mara, a/cop,/returns/at last."
}

test "a phrase isn't counted as kept when none of its words are" {
  version = typed(parse("Go [5 [1 far] [1 away]].")).fit(Room { width: 3, lines: 1 }, Terms {})
  expect version?.points == 0
  expect fitted("Go [5! [1 far] [1 away]].", 3) is none
}

test "a phrase that isn't optional still goes with the one round it" {
  expect fitted("Go [3 very [5! far away|far]].", 11) == "Go."
}

test "a description with no words, or none that are required, fits anywhere" {
  expect fitted("", 0) == "" and fitted("[3 Everything].", 4) == ""
}

const vocabulary: List<Text> = [
  "a", "Mara,", "old", "returns.", "(so", "far)", "and", "“it", "ends,”", "Dr.", "now—", "U.S.",
  "The", "why?", "one;", "her", "NYPD", "A",
]

data Marking {
  from: u8,
  length: u8,
  is_optional: Bool,
  wording: u8?,
  importance: Importance,
  join_mark: JoinMark,
}

fn generated(picks: [u8; 12], markings: [Marking; 6], mends_articles: Bool = true) -> Blurb {
  phrases = markings.map(it => Phrase {
    span: Span { from: it.from % 12, to: it.from % 12 + it.length % 5 + 1 },
    is_optional: it.is_optional,
    wordings: if it.wording is some(pick) { [vocabulary[pick % vocabulary.size]] } else { [] },
    importance: it.importance,
    join_mark: it.join_mark,
  })

  Blurb(picks.map(pick => vocabulary[pick % vocabulary.size]).join(" "), phrases, mends_articles)
}

fn all_combinations(phrases: [Phrase]) -> List<List<Choice>> {
  first = phrases.first() else return [[]]
  all_combinations(phrases[1..]).flat_map(rest => first.choices().map(choice => [choice] + rest))
}

// A slow model, with no graph and no search. It scores a phrase by the words that are shown.
// It shares the page's mending, so that it can try the guesses too. model.tests shares nothing.
fn points_if_it_fits(blurb: Blurb, choices: [Choice], room: Room) -> Int? {
  tokens = choosing.choose(blurb, choices)
  var line = "", lines = 1
  for piece in mending.mend(blurb, tokens) {
    if (line + piece.text()).char_count() > room.width { (line, lines) = ("", lines + 1) }
    if piece.text().char_count() > room.width or lines > room.lines { return none }
    line += piece.text() + if piece.closing.is_spaced { " " } else { "" }
  }

  var points = 0
  for index, phrase in blurb.phrases {
    is_shown = tokens.any(token => phrase.span.contains(token.span))
    is_cut_away = choices[index] == :drop
      or blurb.phrases.any(
        outer => outer.span.surrounds(phrase.span)
          and choices[blurb.phrases.find(outer) else 0] != :keep
      )
    if is_shown {
      points += blurb.points(phrase, choices[index])
    } else if not is_cut_away {
      return none
    }
  }

  points
}

test "no combination that fits is worth more" (
  picks: [u8; 12],
  markings: [Marking; 6],
  width: u8,
  lines: u8,
  mends_articles: Bool,
) {
  blurb = generated(picks, markings, mends_articles)
  room = Room { width: 6 + width % 30, lines: 1 + lines % 4 }
  best = all_combinations(blurb.phrases).filter_map(it => points_if_it_fits(blurb, it, room)).max()
  version = typed(blurb).fit(room, Terms {})
  expect version?.points == best
  expect typed(blurb).can_fit(room, Terms {}) == (best is not none)
  found = version else return
  expect points_if_it_fits(blurb, found.choices, room) == best

  // The underlines are drawn from the choices, so those have to agree with the words.
  for index, phrase in blurb.phrases {
    is_shown = found.pieces.any(piece => phrase.span.contains(piece.token.span))
    expect is_shown == (found.choices[index] != :drop)
  }
}

test "with room for everything, the text is as it was typed" (
  picks: [u8; 12],
  markings: [Marking; 6],
) {
  blurb = generated(picks, markings)
  expect typed(blurb).fit(Room { width: 500, lines: 1 }, Terms {})?.text() == blurb.text
}

// Ten phrases that are all rated alike, so that many of their versions are worth the same.
fn evenly_rated(edit rng: random.Rng) -> Galley {
  phrases = List.filled_by(10, _ => {
    (word, shorter) = (vocabulary[rng.below(vocabulary.size)], "i".repeat(1 + rng.below(3)))
    "[2 {word} {"m".repeat(1 + rng.below(3))}|{shorter}]"
  })

  Galley(
    parse("Go {phrases.join(" ")}."),
    texts => texts.map(it => u32(it.char_count() + 2 * it.bytes.count(byte => byte == 'm'))),
  )
}

// The digest was taken before there were character limits.
test "of versions that are worth the same, a box with no limit gets the one that it always did" {
  set_time_limit(120s)
  var rng = random.new(1), shown = ""
  for _ in 0..20 {
    galley = evenly_rated(edit rng)
    spans = galley.blurb.phrases.map(phrase => phrase.span)
    links =
      List.filled_by(rng.below(3), it => ties.Link { phrase: spans[it], needed: spans[9 - it] })
    for _ in 0..10 {
      room = Room { width: u32(10 + rng.below(30)), lines: u32(1 + rng.below(4)) }
      shown.add("{galley.fit(room, Terms { links })?.text() else ""}\n")
    }
  }

  expect codec.hex(sha256.sha256(shown))[..16] == "975e7f58f5306692"
}

test "sixty optional words in a row are searched without trying every combination" {
  marked = "Go " + List.filled_by(60, index => "[{index % 5 + 1} w{index.zero_pad(2)}]").join(" ")

  // There's room for the twelve words with five stars, and three with four.
  expect typed(parse(marked)).fit(Room { width: 62, lines: 1 }, Terms {})?.points
    == 12 * 160 + 3 * 80
}

fn fits_within(blurb: Blurb, memory: Int) -> Bool {
  room = Room { width: 80, lines: 6 }
  tasks.isolated(
    limits: tasks.Limits { memory },
    () => typed(blurb).fit(room, Terms {}) is not none,
  )
}

test "sixty phrases in a row, each with a wording, are fitted in 32 MB" {
  set_time_limit(120s)
  phrases = List.filled_by(60, index => "[{index % 5 + 1} w{index} and more|x]")
  expect fits_within(parse("Go {phrases.join(" ")}"), 32 << 20)
}

test "however its phrases lie, fitting takes memory for no more than each pair of them" {
  set_time_limit(120s)
  count = each(30, 90)
  words = List.filled_by(count, index => "[{index % 5 + 1} w{index}")
  blurb = each(
    parse("Go {words.join("] ")}]"),
    parse("Go {words.join("], ")}]"),
    parse("Go {words.join(" ")}{" x]".repeat(count)}"),
    suggestions.with_suggestions(Blurb("Mara quits her job. ".repeat(count))),
  )
  expect fits_within(blurb, (2 << 20) + 2000 * count * count)
}

test "the underlined copy has just the text that was typed" (
  picks: [u8; 12],
  markings: [Marking; 6],
) {
  blurb = generated(picks, markings)
  expect runs.runs_of(blurb).map(run => run.text).join("") == blurb.text
}

const scraps: List<Text> = [
  "a",
  "An",
  "Dr",
  "U.S",
  "é",
  "ß",
  "9",
  "🐕",
  " ",
  " ",
  " ",
  " ",
  "\n",
  "\u{c}",
  "\u{a0}",
  ",",
  ";",
  ".",
  "!",
  "?",
  "—",
  "–",
  "-",
  "…",
  "(",
  ")",
  "“",
  "”",
  "«",
  "»",
  "\"",
  "'",
  "’",
  "¿",
  "¡",
]

fn scrawl(picks: [u8]) -> Text { picks.map(pick => scraps[pick % scraps.size]).join("") }

fn jumbled(picks: [u8], markings: [(Marking, [u8; 4])]) -> Blurb {
  var blurb = Blurb(scrawl(picks))
  for (it, wording) in markings {
    from = it.from % max(blurb.words.size, 1)
    _ = blurb.mark(Phrase {
      span: Span { from, to: from + it.length % 3 + 1 },
      is_optional: it.is_optional,
      wordings: [scrawl(wording)],
      join_mark: it.join_mark,
    })
  }

  blurb
}

// The proofs are only about calls that return.
test "no jumble of words and marks makes fitting or drawing panic" (
  picks: [u8; 40],
  markings: [(Marking, [u8; 4]); 6],
  width: u8,
) {
  blurb = jumbled(picks, markings)
  version = typed(blurb).fit(Room { width: width % 30, lines: 2 }, Terms {}) else return
  for line in version.lines {
    pieces = version.pieces[line.from..line.to]
    for phrase in blurb.phrases {
      inside = pieces.filter(piece => phrase.span.contains(piece.token.span))
      expect highlight.stretches_of(pieces, phrase.span).inside == mending.text_of(inside)
    }
  }
}

test "however a text is jumbled, a limit of just its characters allows it, and one less doesn't" (
  picks: [u8; 40],
  markings: [(Marking, [u8; 4]); 6],
) {
  galley = typed(jumbled(picks, markings))
  var room = Room { width: 30, lines: 9 }
  while galley.fit(room, Terms {}) is some(version) and version.text() != "" {
    count = u32(version.text().char_count())
    expect count <= (room.limit else count)
    expect galley.fit(Room { ..room, limit: count }, Terms {}) == version
    room.limit = count - 1
  }
}

// Gives each plain space another of Unicode's kinds, but never makes one that ties two words.
fn respaced(text: Str, picks: [u8]) -> Text {
  ranges = unicode.property_ranges("White_Space") else panic("Unicode has that property")
  var kinds = List<Int>()
  for range in ranges.chunks(2) {
    for code in range[0]..=range[1] { kinds.push(code) }
  }

  chars = text.char_list()
  var changed = ""
  for index, char in chars {
    kind = Char(kinds[picks[index % picks.size] % kinds.size])
    is_alone = [index - 1, index + 1].all(at => chars.get(at) is some(other) and other != ' ')
    would_tie = is_alone and kind is '\u{a0}' | '\u{2007}' | '\u{202f}'
    changed.push_char(if char == ' ' and not would_tie { kind } else { char })
  }

  changed
}

fn with_spaces(blurb: Blurb, change: fn(Str) -> Text) -> Blurb {
  phrases =
    blurb.phrases.map(it => Phrase { ..it, wordings: it.wordings.map(text => change(text)) })
  Blurb(change(blurb.text), phrases)
}

fn readings(blurb: Blurb) -> List<(List<Text>, Int)?> {
  galley = typed(blurb)
  [u32(6), 12, 20, 99].map(width => {
    version = try galley.fit(Room { width, lines: 2 }, Terms {})
    (version.lines.map(line => mending.text_of(version.pieces[line.from..line.to])), version.points)
  })
}

test "two descriptions that differ only in their kinds of space read the same in every box" (
  picks: [u8; 40],
  markings: [(Marking, [u8; 4]); 6],
  kinds: [u8; 7],
) {
  plain = with_spaces(
    jumbled(picks, markings),
    text => unicode.split_where(text, char => char is '\n' | '\u{c}' | '\u{a0}').join(" "),
  )
  other = with_spaces(plain, text => respaced(text, kinds))
  expect readings(other) == readings(plain)
  expect suggestions.with_suggestions(other).phrases.map(it => it.span)
    == suggestions.with_suggestions(plain).phrases.map(it => it.span)
}

test "a line never breaks at a no-break space that ties two words" {
  expect fitted("Ask Dr.\u{a0}Lee now.", 8, lines: 3) == "Ask/Dr.\u{a0}Lee/now."
  expect fitted("Ask Dr.\u{a0}Lee now.", 6, lines: 9) is none
}

test "a blank that's trimmed from the end of a version isn't counted" {
  galley = typed(parse("Go [1 ( far away. )]"))
  version = galley.fit(Room { width: 99, lines: 1, limit: 4 }, Terms {})
  expect version?.pieces.last()?.text() == "Go . " and version?.text() == "Go ."
  expect galley.fit(Room { width: 99, lines: 1, limit: 3 }, Terms {}) is none
}

test "a space counts toward the limit where a line breaks, but a break after a dash adds none" {
  galley = typed(parse(each("Go far away.", "Go far—away.")))
  expect galley.fit(Room { width: 7, lines: 2, limit: 12 }, Terms {})?.lines.size == 2
  expect galley.fit(Room { width: 7, lines: 2, limit: 11 }, Terms {}) is none
}
