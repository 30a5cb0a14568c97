import ../helpers { program_with, quotes }
import ./edits { selection_between }
import ./notation { parse }
import ./ties { Pin }

// Makes each edit in turn. A "^" shows where it leaves the caret.
fn after_edits(marked: Str, texts: [Str]) -> List<Text> {
  var typing = Typing(parse(marked))
  for text in texts {
    typing.retype(Input { text: text.replace("^", ""), caret: text.cut('^').0.size })
  }

  quotes(typing.blurb)
}

const story = "Mara, [3 an [1 old] spy], returns."

test "phrases move with their words, and grow with what's typed inside them" {
  expect after_edits(story, ["Zoë^, an old spy, returns."]) == ["an old spy", "old"]
  expect after_edits(story, ["Mara, an old Swiss^ spy, returns."]) == ["an old Swiss spy", "old"]
  expect after_edits(story, ["Mara, an older^ spy, returns."]) == ["an older spy", "older"]
  expect after_edits(story, ["Mara, an é^ spy, returns."]) == ["an é spy", "é"]
}

test "a word that's typed beside a phrase stays required" {
  expect after_edits("A [3 spy] runs.", ["A s^spy runs.", "A sad^spy runs.", "A sad ^spy runs."])
    == ["spy"]
  expect after_edits("A [3 spy] runs.", ["A spy ^ runs.", "A spy x^ runs."]) == ["spy"]
}

test "letters that are typed onto a phrase's word become the phrase's" {
  expect after_edits("A [3 spy] runs.", ["A spyer^ runs.", "A ^er runs."]) == ["er"]
  expect after_edits("A [3 sad] spy.", ["A un^sad spy.", "A g^ spy."]) == ["g"]
  expect after_edits("A [3 spy] runs.", ["A spy-^ runs.", "A spy--^ runs.", "A spy--x^ runs."])
    == ["spy"]
}

test "the caret tells which of two like words was deleted" {
  expect after_edits("A [3 very] very old spy", ["A ^very old spy"]) == []
  expect after_edits("A [3 very] very old spy", ["A very ^old spy"]) == ["very"]
}

test "a phrase shrinks or goes when its words are deleted" {
  expect after_edits(story, ["Mara, an ^spy, returns."]) == ["an spy"]
  expect after_edits(story, ["Mara, an old^."]) == ["an old", "old"]
  expect after_edits("[3 When it rains], she runs.", [each("W^", "^", "Why not.^")]) == []
}

test "a word that's typed over a selection doesn't inherit a phrase that had the same word" {
  expect after_edits("Meet Mara [3 with a gun] now.", ["Meet a^."]) == []
}

const scraps: List<Text> = [
  "an ",
  "old ",
  "Spy ",
  "é",
  " ",
  ". ",
  ", ",
  "—",
  "¿",
  "?",
  "\u{a0}",
  "Go. ",
]

test "no run of pastes and keys over any selections panics, or loses a pin to a paste unsaid" (
  edits: [(u8, u8, [u8?; 6], Bool); 8],
) {
  marked = "[1 Go]. Mara, [3 an [1 old] spy], returns. [2 An old Spy. [4 Go] now]."
  pins = parse(marked).phrases.map(it => Pin { phrase: it.span, screen: :amber, setting: :kept })
  program = program_with(marked, pins: pins)
  var typing = Typing(program.blurb(), program.ties)
  for (at, length, picks, is_pasted) in edits {
    (before, pin_count) = (copy typing.blurb.text, typing.ties().pins.size)
    start = before.first_bytes(at % (before.size + 1)).size
    end = before.first_bytes(start + length % 40).size
    typed = before[..start] + picks.filter_map(it => scraps[(try it) % scraps.size]).join("")
    (text, selection) = (typed + before[end..], selection_between(start, end))
    losses = typing.retype(Input { text, caret: typed.size, selection, is_pasted })
    expect typing.blurb.text == text
    if is_pasted {
      expect losses.unpinned.size >= pin_count - typing.ties().pins.size
    }
  }
}

test "any edit gives just the text that was typed" (text: Text, at: u8, length: u8, caret: u8) {
  blurb = parse(story)
  start = at % blurb.text.size
  typed = blurb.text[..start] + text + blurb.text[min(start + length % 9, blurb.text.size)..]
  var typing = Typing(blurb)
  typing.retype(Input { text: typed, caret })
  expect typing.blurb.text == typed
}

// Types each of `keys` in turn, starting over the selection that's between the two "^".
fn after_typing_over(marked: Str, keys: Str) -> List<Text> {
  [ahead, selected, behind] = parse(marked).text.split('^').list() else panic("it has a selection")
  var typing = Typing(parse(marked.replace("^", ""))), typed = "{ahead}"
  var selection = selection_between(ahead.size, ahead.size + selected.size)
  for key in keys.chars {
    typed.push_char(key)
    typing.retype(Input { text: typed + behind, caret: typed.size, selection })
    selection = none
  }

  quotes(typing.blurb)
}

test after_typing_over {
  "Mara, [3 an [1 ^old^] spy], runs.", "old Swiss" => ["an old Swiss spy", "old Swiss"]
  "Mara, [3 ^an [1 old]^ spy], runs.", "a young"   => ["a young spy"]
  "A [3 ^sad] ^[1 old] spy.", "very glad "         => ["very glad", "old"]
  "[1 Go]^, [3 run^] far.", " and walk on"         => ["Go", "and walk on"]
  "[3 Go far]^.^", " away."                        => ["Go far"]
  "Mara [3 is ^a spy] and^ runs.", "old, yet"      => ["is"]
}

// These are the phrase's own letters, so the typing often begins or ends as the selection did.
// Backspace is "".
const retyping_keys: List<Text> = ["a", "n", "o", "y", " ", " ", ",", ".", "…", "", ""]

test "whatever is typed over some of a phrase, it has all of that and its other letters" (
  from: u8,
  length: u8,
  picks: [u8; 10],
) {
  (ahead, phrase, behind) = ("Mara, ", "an old spy", ", returns.")
  start = from % phrase.size
  end = start + 1 + length % (phrase.size - start)
  if phrase[start..end].is_blank() { return }

  var typing = Typing(parse("[1 Mara], [3 {phrase}], [5 returns]."))
  var selection = selection_between(ahead.size + start, ahead.size + end)
  var typed = phrase[..start].char_list()
  for index, pick in picks {
    key = retyping_keys[pick % (retyping_keys.size - if index == 0 { 2 } else { 0 })]
    if key == "" { _ = typed.pop() } else { typed.extend(key.char_list()) }
    before_caret = typed.map(char => "{char}").join("")
    caret = ahead.size + before_caret.size
    typing.retype(Input { text: ahead + before_caret + phrase[end..] + behind, caret, selection })
    selection = none

    count: Int = typing.blurb.words.size
    expect typing.blurb.phrases.map(it => (it.importance.stars, Int(it.span.from), Int(it.span.to)))
      == [(1, 0, 1), (3, 1, count - 1), (5, count - 1, count)].filter(it => it.1 < it.2)
  }
}

// A letter, and which word of the original text it was in. A space was in none.
data Letter { text: Text, word: Int? }

// The words that have any of a phrase's letters.
fn words_with(letters: [Letter], phrase: Phrase) -> Span? {
  var found: Span? = none, place = 0
  for index, letter in letters {
    word = letter.word else continue
    if phrase.span.has(word) { found = Span { from: found?.from else place, to: place + 1 } }
    if letters.get(index + 1)?.word is none { place += 1 }
  }

  found
}

test "as letters and spaces are deleted and spaces typed, a phrase stays on its own letters" (
  keys: [(Bool, u8); 12],
) {
  marked = "A [3 sad] [5 [1 é] old] spy [2 so so] so ran "
  original = parse(marked)
  var letters = List<Letter>(), edits = List<Text>()
  for place, word in original.words {
    for char in word.letters.chars { letters.push(Letter { text: "{char}", word: place }) }
    letters.push(Letter { text: " ", word: none })
  }

  for (is_space, pick) in keys {
    at = pick % letters.size
    if is_space {
      letters.insert(at, Letter { text: " ", word: none })
    } else {
      _ = letters.remove(at)
    }

    typed = letters.map(letter => letter.text)
    caret = if is_space { at + 1 } else { at }
    edits.push(typed[..caret].join("") + "^" + typed[caret..].join(""))

    moved = original.phrases.filter_map(it => Phrase { ..it, span: try words_with(letters, it) })
    expect after_edits(marked, edits) == quotes(Blurb(typed.join(""), moved))
  }
}

const sad = Span { from: 1, to: 2 }
const old_word = Span { from: 2, to: 3 }
const sad_needs_old = Link { phrase: sad, needed: old_word }
const old_on_tile = Pin { phrase: old_word, screen: :amber, setting: :kept }

test "a phrase that waits while two words are joined comes back with its links and pins" {
  program = program_with("A [3 sad] [3 old] spy.", [sad_needs_old], [old_on_tile])
  var typing = Typing(program.blurb(), program.ties)
  joining = typing.retype(Input { text: "A sadold spy.", caret: 5 })
  expect typing.ties() == Ties() and joining.freed == [sad_needs_old]
  waiting = typing.retype(Input { text: "A sadold spy.!", caret: 14 })
  expect waiting.freed == []
  parting = typing.retype(Input { text: "A sad old spy.!", caret: 6 })
  expect typing.ties() == program.ties and parting.freed == []
}

test "a link that goes with its own phrase frees nothing" {
  program = program_with("A [3 sad] [3 old] spy.", [sad_needs_old])
  var typing = Typing(program.blurb(), program.ties)
  losses = typing.retype(Input { text: each("A old spy.", "A spy."), caret: 2 })
  expect typing.ties() == Ties() and losses.freed == []
}

// Each phrase here has its own number of stars, which tells them apart wherever they go.
fn stars_at(blurb: Blurb, span: Span) -> Int {
  (blurb.phrase_at(span) else panic("a link or a pin is on a phrase")).importance.stars
}

fn linked_stars(blurb: Blurb, links: [Link]) -> List<(Int, Int)> {
  links.map(link => (stars_at(blurb, link.phrase), stars_at(blurb, link.needed)))
}

test "whatever is typed, links and pins are on the phrases that they were, while those last" (
  edits: [(u8, u8, u8); 10],
) {
  marked = "A [3 sad] [5 [1 ex] old] spy [2 so so] so [4 ran] off"
  spans = parse(marked).phrases.map(phrase => phrase.span)
  program = program_with(
    marked,
    List.filled_by(8, at => Link { phrase: spans[at % 5], needed: spans[(at + 1 + at / 5) % 5] }),
    List.filled_by(5, at => Pin { phrase: spans[at], screen: Color.all[at], setting: :kept }),
  )
  first = program.blurb()
  var typing = Typing(first, program.ties)
  for (at, length, pick) in edits {
    (before, links_before) = (copy typing.blurb, typing.ties().links)
    start = at % (before.text.size + 1)
    typed = before.text[..start] + ["", " ", "x", " so "][pick % 4]
    text = typed + before.text[min(start + length % 5, before.text.size)..]
    losses = typing.retype(Input { text, caret: typed.size })

    (blurb, ties) = (typing.blurb, typing.ties())
    left = blurb.phrases.map(phrase => phrase.importance.stars)
    expect linked_stars(blurb, ties.links)
      == linked_stars(first, program.ties.links).filter(it => left.has(it.0) and left.has(it.1))
    expect ties.pins.map(pin => (stars_at(blurb, pin.phrase), pin.screen))
      == program.ties.pins
        .map(it => (stars_at(first, it.phrase), it.screen))
        .filter(it => left.has(it.0))
    expect linked_stars(before, losses.freed)
      == linked_stars(before, links_before).filter(it => left.has(it.0) and not left.has(it.1))
  }
}
