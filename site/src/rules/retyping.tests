import ../helpers { program_with, quotes }
import ./english
import ./notation { parse }
import ./samples
import ./ties { Pin }

// Makes each edit in turn. A "^" shows where it leaves the caret.
fn after_edits(marked: Str, edits: [Str]) -> List<Text> {
  var typing = Typing(parse(marked))
  for text in edits { typing.retype(text.replace("^", ""), text.cut('^').0.size) }

  quotes(typing.blurb)
}

const story = "Mara, [3 an [1 old] spy], returns."

test "phrases move with their words, and grow with what's typed inside them" {
  expect after_edits(story, ["Zoë^, an old spy, returns."]) == ["an old spy", "old"]
  expect after_edits(story, ["Mara, an old Swiss^ spy, returns."]) == ["an old Swiss spy", "old"]
  expect after_edits(story, ["Mara, an older^ spy, returns."]) == ["an older spy", "older"]
  expect after_edits(story, ["Mara, an é^ spy, returns."]) == ["an é spy", "é"]
}

test "a word that's typed beside a phrase stays required" {
  expect after_edits("A [3 spy] runs.", ["A s^spy runs.", "A sad^spy runs.", "A sad ^spy runs."])
    == ["spy"]
  expect after_edits("A [3 spy] runs.", ["A spy ^ runs.", "A spy x^ runs."]) == ["spy"]
}

test "letters that are typed onto a phrase's word become the phrase's" {
  expect after_edits("A [3 spy] runs.", ["A spyer^ runs.", "A ^er runs."]) == ["er"]
  expect after_edits("A [3 sad] spy.", ["A un^sad spy.", "A g^ spy."]) == ["g"]
  expect after_edits("A [3 spy] runs.", ["A spy-^ runs.", "A spy--^ runs.", "A spy--x^ runs."])
    == ["spy"]
}

test "the caret tells which of two like words was deleted" {
  expect after_edits("A [3 very] very old spy", ["A ^very old spy"]) == []
  expect after_edits("A [3 very] very old spy", ["A very ^old spy"]) == ["very"]
}

test "a phrase shrinks or goes when its words are deleted" {
  expect after_edits(story, ["Mara, an ^spy, returns."]) == ["an spy"]
  expect after_edits(story, ["Mara, an old^."]) == ["an old", "old"]
  expect after_edits("[3 When it rains], she runs.", [each("W^", "^", "Why not.^")]) == []
}

test "a word that's typed over a selection doesn't inherit a phrase that had the same word" {
  expect after_edits("Meet Mara [3 with a gun] now.", ["Meet a^."]) == []
}

test "pasting a corrected copy over the whole text keeps the phrases" {
  expect after_edits(story, ["Nora, an old spy, returns.^"]) == ["an old spy", "old"]
  expect after_edits(story, ["Nora, an old spy, goes.^"]) == ["an old spy", "old"]
}

test "whichever words a pasted copy corrects, every phrase is still on its words" (picks: [u8; 4]) {
  for program in samples.first_workspace().programs {
    var text = copy program.text
    typed = program.blurb().words
    for place in reverse Set.of(picks.map(pick => pick % typed.size)).keys().sorted() {
      word = typed[place]

      // Changes to two words in a row are one rewriting, which needn't respect a phrase's ends.
      if picks.any(pick => pick % typed.size == place + 1) { continue }
      text = text[..word.start] + ["Zzz", "é{word.letters}"][place % 2] + text[word.end..]
    }

    var typing = Typing(program.blurb())
    typing.retype(text, text.size)
    expect typing.blurb.phrases == program.phrases
    expect after_paste(program.blurb(), text).phrases == program.phrases
  }
}

test "pasting another description keeps no phrase on the small words that the two share" {
  programs = samples.first_workspace().programs
  (from, by) = (each(0..3), each(1, 2))
  var typing = Typing(programs[from].blurb())
  text = programs[(from + by) % 3].text
  typing.retype(text, text.size)
  expect typing.blurb.phrases == [] and after_paste(programs[from].blurb(), text).phrases == []
}

fn after_paste(blurb: Blurb, text: Str) -> Blurb {
  var typing = Typing(blurb)
  typing.retype(text, text.size, (0, blurb.text.size), is_pasted: true)
  typing.blurb
}

// Pastes a text over all of the description. Both it and the result have their phrases in brackets.
fn expect_paste(before: Str, after: Str) {
  (marked, expected) = (parse(before.replace("[", "[3 ")), parse(after.replace("[", "[3 ")))
  expect after_paste(marked, expected.text) == expected
}

test "a rewritten phrase covers all that replaces it, and no other sentence" {
  expect_paste("Go. [He left a map]. Run.", "Go. [Tom hid one key]. Run.")
  expect_paste("Go. [He left a map]. Run.", "Go. [Then he hid a map of Peru]. Run.")
  expect_paste("Go. [He left a map]. Run.", "Go. It rains. [He left a key]. It snows. Run.")
  expect_paste("Go. [The cat sleeps].", "Go. The dog barks. [The cat naps].")
  expect_paste("[The dog barks]. [The cat sleeps].", "[The cat naps].")
  expect_paste("[Tom has vanished]. [He left a map].", "[Tom is gone]. [She hid a map].")
  expect_paste("Mara [Voss], [a spy], runs.", "Mara [de Vries], [once the top spy], runs.")
  expect_paste("Go, [as [old] Ann did], and [see it].", "Go, [as Ann did], and [see it]. Now.")
}

test "a phrase goes if its replacement can't be told from its neighbors'" {
  expect_paste("[Her brother] vanishes.", "Her dog barks.")
  expect_paste("Go. [He left a map]. Run.", "Go. It rains. It snows. Run.")
  expect_paste("Go. [Tom hides]. [Ann seeks]. Run.", "Go. It rains. Run.")
  expect_paste("[Tom has vanished]. Dogs bark.", "Tom dogs bark.")
}

test "a phrase doesn't run from the end of a new sentence into a repeated one" {
  pasted = after_paste(
    parse("[3 Left left left]. [3 Left left left]."),
    "Left left left. He he left. Left left left.",
  )
  expect quotes(pasted).all(quote => english.is_capitalized(quote))
}

test "a sentence is the same if just its marks are corrected, or its ending can't be found" {
  expect_paste(
    "Go. [Soon] Tom [runs]. So it is.",
    "We all wait. [Soon], Tom [runs]! Nobody else can.",
  )
  expect_paste(
    "Go now. [He left a map]. So it is.",
    "With Sam Cole Jr. [He left a map]. de Niro stars.",
  )
  expect_paste("[Tom lives]? Tom [lives].", "Tom [lives].")
}

test "a text that's put in with nothing selected is matched as a copy of the whole" {
  var typing = Typing(parse("Go. [1 Her son hid]. [2 He ran]."))
  typing.retype("Go. He ran.", 11, is_pasted: true)
  expect typing.blurb == parse("Go. [2 He ran].")
}

const scraps: List<Text> = [
  "an ",
  "old ",
  "Spy ",
  "é",
  " ",
  ". ",
  ", ",
  "—",
  "¿",
  "?",
  "\u{a0}",
  "Go. ",
]

test "no run of pastes and keys over any selections panics, or loses a pin to a paste unsaid" (
  edits: [(u8, u8, [u8?; 6], Bool); 8],
) {
  marked = "[1 Go]. Mara, [3 an [1 old] spy], returns. [2 An old Spy. [4 Go] now]."
  pins = parse(marked).phrases.map(it => Pin { phrase: it.span, screen: :amber, setting: :kept })
  program = program_with(marked, pins: pins)
  var typing = Typing(program.blurb(), program.ties)
  for (at, length, picks, is_pasted) in edits {
    (before, pin_count) = (copy typing.blurb.text, typing.ties().pins.size)
    start = before.first_bytes(at % (before.size + 1)).size
    end = before.first_bytes(start + length % 40).size
    typed = before[..start] + picks.filter_map(it => scraps[(try it) % scraps.size]).join("")
    typing.retype(typed + before[end..], typed.size, (start, end), is_pasted)
    expect typing.blurb.text == typed + before[end..]
    if is_pasted {
      expect typing.unpinned.size >= pin_count - typing.ties().pins.size
    }
  }
}

test "a phrase in an unchanged sentence outlasts the one round it" {
  expect after_paste(parse("[1 [5 Tom hides]. Ann seeks]."), "Tom hides.")
    == parse("[5 Tom hides].")
}

test "a paste over part of the text changes no phrase outside it, however alike the words are" {
  for (start, end, pasted, shown) in [
    (4, 12, "Go far", "[1 Go]. [2 Go far]. [3 Go]."),
    (4, 13, "Go on up and away.", "[1 Go]. [2 Go on up and away]. [3 Go]."),
    (4, 13, "Go on up. Stop.", "[1 Go]. [2 Go on up]. Stop. [3 Go]."),
    (0, 13, "Run.", "Run. [3 Go]."),
  ] {
    var typing = Typing(parse("[1 Go]. [2 Go on up]. [3 Go]."))
    text = typing.blurb.text[..start] + pasted + typing.blurb.text[end..]
    typing.retype(text, start + pasted.size, (start, end), is_pasted: true)
    expect typing.blurb == parse(shown)
  }
}

// There are few words to draw from, so that different sentences often share some.
type Drawn = he | left | the | map | rusty
data Sentence { start: [Drawn; 2], rest: [Drawn?; 3], is_question: Bool }
type Revision = keep | cut | move_to_end | rewrite(Sentence) | add_ahead(Sentence)

fn Sentence.words(self) -> List<Text> {
  (@start.map(it => some(it)) + @rest).filter_map(it => "{(try it).name}")
}

// If it's marked, all of it is a phrase, and its second word is a vital one.
fn Sentence.text(self, is_marked: Bool = false) -> Text {
  var all = @words()
  all[0] = english.capitalized(all[0])
  if is_marked { all[1] = "[5 {all[1]}]" }
  body = if is_marked { "[3 {all.join(" ")}]" } else { all.join(" ") }
  body + if @is_question { "?" } else { "." }
}

// Returns the sentences of a description, and those of its corrected copy.
fn drafts(revisions: [(Sentence, Revision)]) -> (List<Sentence>, List<Sentence>) {
  var corrected = List<Sentence>(), moved = List<Sentence>()
  for (sentence, revision) in revisions {
    match revision {
      :keep => corrected.push(sentence)
      :cut => {}
      :move_to_end => moved.push(sentence)
      :rewrite(other) => corrected.push(other)
      :add_ahead(other) => corrected.extend([other, sentence])
    }
  }

  (revisions.map(it => it.0), corrected + moved)
}

fn paste_sentences(first: [Sentence], second: [Sentence]) -> Blurb {
  marked = parse(first.map(it => it.text(is_marked: true)).join(" "))
  after_paste(marked, second.map(it => it.text()).join(" "))
}

test "however much a pasted copy changes, a sentence that's once in each text keeps just its phrases" (
  revisions: [(Sentence, Revision); 5],
) {
  (first, second) = drafts(revisions)
  pasted = paste_sentences(first, second)
  var from = 0
  for sentence in second {
    span = Span { from, to: from + sentence.words().size }
    from = span.to
    if [first, second].any(all => all.count(it => it.text() == sentence.text()) != 1) { continue }
    expect pasted.phrases.filter(it => it.span.from < span.to and span.from < it.span.to) == [
      Phrase { span },
      Phrase { span: Span { from: span.from + 1, to: span.from + 2 }, importance: :vital },
    ]
  }
}

test "a sentence's phrase that a pasted copy rewrites is never left on part of a sentence" (
  revisions: [(Sentence, Revision); 5],
) {
  (first, second) = drafts(revisions)
  pasted = paste_sentences(first, second)
  for phrase in pasted.phrases.filter(it => it.importance != :vital) {
    if first.any(it => it.words().join(" ") == pasted.quote(phrase.span).lower_ascii()) { continue }
    expect (pasted.words.get(phrase.span.from - 1)?.pause else :stop) == :stop
    expect pasted.words[phrase.span.to - 1].pause == :stop
  }
}

test "any edit gives just the text that was typed" (text: Text, at: u8, length: u8, caret: u8) {
  blurb = parse(story)
  start = at % blurb.text.size
  typed = blurb.text[..start] + text + blurb.text[min(start + length % 9, blurb.text.size)..]
  var typing = Typing(blurb)
  typing.retype(typed, caret)
  expect typing.blurb.text == typed
}

// Types each of `keys` in turn, starting over the selection that's between the two "^".
fn after_typing_over(marked: Str, keys: Str) -> List<Text> {
  [ahead, selected, behind] = parse(marked).text.split('^').list() else panic("it has a selection")
  var typing = Typing(parse(marked.replace("^", ""))), typed = "{ahead}"
  var selection = (Int(ahead.size), ahead.size + selected.size)
  for key in keys.chars {
    typed.push_char(key)
    typing.retype(typed + behind, typed.size, selection)
    selection = (typed.size, typed.size)
  }

  quotes(typing.blurb)
}

test after_typing_over {
  "Mara, [3 an [1 ^old^] spy], runs.", "old Swiss" => ["an old Swiss spy", "old Swiss"]
  "Mara, [3 ^an [1 old]^ spy], runs.", "a young"   => ["a young spy"]
  "A [3 ^sad] ^[1 old] spy.", "very glad "         => ["very glad", "old"]
  "[1 Go]^, [3 run^] far.", " and walk on"         => ["Go", "and walk on"]
  "[3 Go far]^.^", " away."                        => ["Go far"]
  "Mara [3 is ^a spy] and^ runs.", "old, yet"      => ["is"]
}

// These are the phrase's own letters, so the typing often begins or ends as the selection did.
// Backspace is "".
const retyping_keys: List<Text> = ["a", "n", "o", "y", " ", " ", ",", ".", "…", "", ""]

test "whatever is typed over some of a phrase, it has all of that and its other letters" (
  from: u8,
  length: u8,
  picks: [u8; 10],
) {
  (ahead, phrase, behind) = ("Mara, ", "an old spy", ", returns.")
  start = from % phrase.size
  end = start + 1 + length % (phrase.size - start)
  if phrase[start..end].is_blank() { return }

  var typing = Typing(parse("[1 Mara], [3 {phrase}], [5 returns]."))
  var selection = (ahead.size + start, ahead.size + end), typed = phrase[..start].char_list()
  for index, pick in picks {
    key = retyping_keys[pick % (retyping_keys.size - if index == 0 { 2 } else { 0 })]
    if key == "" { _ = typed.pop() } else { typed.extend(key.char_list()) }
    before_caret = typed.map(char => "{char}").join("")
    caret = ahead.size + before_caret.size
    typing.retype(ahead + before_caret + phrase[end..] + behind, caret, selection)
    selection = (caret, caret)

    count: Int = typing.blurb.words.size
    expect typing.blurb.phrases.map(it => (it.importance.stars, Int(it.span.from), Int(it.span.to)))
      == [(1, 0, 1), (3, 1, count - 1), (5, count - 1, count)].filter(it => it.1 < it.2)
  }
}

// A letter, and which word of the original text it was in. A space was in none.
data Letter { text: Text, word: Int? }

// The words that have any of a phrase's letters.
fn words_with(letters: [Letter], phrase: Phrase) -> Span? {
  var found: Span? = none, place = 0
  for index, letter in letters {
    word = letter.word else continue
    if phrase.span.has(word) { found = Span { from: found?.from else place, to: place + 1 } }
    if letters.get(index + 1)?.word is none { place += 1 }
  }

  found
}

test "as letters and spaces are deleted and spaces typed, a phrase stays on its own letters" (
  keys: [(Bool, u8); 12],
) {
  marked = "A [3 sad] [5 [1 é] old] spy [2 so so] so ran "
  original = parse(marked)
  var letters = List<Letter>(), edits = List<Text>()
  for place, word in original.words {
    for char in word.letters.chars { letters.push(Letter { text: "{char}", word: place }) }
    letters.push(Letter { text: " ", word: none })
  }

  for (is_space, pick) in keys {
    at = pick % letters.size
    if is_space {
      letters.insert(at, Letter { text: " ", word: none })
    } else {
      _ = letters.remove(at)
    }

    typed = letters.map(letter => letter.text)
    caret = if is_space { at + 1 } else { at }
    edits.push(typed[..caret].join("") + "^" + typed[caret..].join(""))

    moved = original.phrases.filter_map(it => Phrase { ..it, span: try words_with(letters, it) })
    expect after_edits(marked, edits) == quotes(Blurb(typed.join(""), moved))
  }
}

const sad = Span { from: 1, to: 2 }
const old_word = Span { from: 2, to: 3 }
const sad_needs_old = Link { phrase: sad, needed: old_word }
const old_on_tile = Pin { phrase: old_word, screen: :amber, setting: :kept }

test "a phrase that waits while two words are joined comes back with its links and pins" {
  program = program_with("A [3 sad] [3 old] spy.", [sad_needs_old], [old_on_tile])
  var typing = Typing(program.blurb(), program.ties)
  typing.retype("A sadold spy.", 5)
  expect typing.ties() == Ties() and typing.freed == [sad_needs_old]
  typing.retype("A sadold spy.!", 14)
  expect typing.freed == []
  typing.retype("A sad old spy.!", 6)
  expect typing.ties() == program.ties and typing.freed == []
}

test "a link that goes with its own phrase frees nothing" {
  program = program_with("A [3 sad] [3 old] spy.", [sad_needs_old])
  var typing = Typing(program.blurb(), program.ties)
  typing.retype(each("A old spy.", "A spy."), 2)
  expect typing.ties() == Ties() and typing.freed == []
}

// Each phrase here has its own number of stars, which tells them apart wherever they go.
fn stars_at(blurb: Blurb, span: Span) -> Int {
  (blurb.phrase_at(span) else panic("a link or a pin is on a phrase")).importance.stars
}

fn linked_stars(blurb: Blurb, links: [Link]) -> List<(Int, Int)> {
  links.map(link => (stars_at(blurb, link.phrase), stars_at(blurb, link.needed)))
}

test "whatever is typed, links and pins are on the phrases that they were, while those last" (
  edits: [(u8, u8, u8); 10],
) {
  marked = "A [3 sad] [5 [1 ex] old] spy [2 so so] so [4 ran] off"
  spans = parse(marked).phrases.map(phrase => phrase.span)
  program = program_with(
    marked,
    List.filled_by(8, at => Link { phrase: spans[at % 5], needed: spans[(at + 1 + at / 5) % 5] }),
    List.filled_by(5, at => Pin { phrase: spans[at], screen: Color.all[at], setting: :kept }),
  )
  first = program.blurb()
  var typing = Typing(first, program.ties)
  for (at, length, pick) in edits {
    (before, links_before) = (copy typing.blurb, typing.ties().links)
    start = at % (before.text.size + 1)
    typed = before.text[..start] + ["", " ", "x", " so "][pick % 4]
    typing.retype(typed + before.text[min(start + length % 5, before.text.size)..], typed.size)

    (blurb, ties) = (typing.blurb, typing.ties())
    left = blurb.phrases.map(phrase => phrase.importance.stars)
    expect linked_stars(blurb, ties.links)
      == linked_stars(first, program.ties.links).filter(it => left.has(it.0) and left.has(it.1))
    expect ties.pins.map(pin => (stars_at(blurb, pin.phrase), pin.screen))
      == program.ties.pins
        .map(it => (stars_at(first, it.phrase), it.screen))
        .filter(it => left.has(it.0))
    expect linked_stars(before, typing.freed)
      == linked_stars(before, links_before).filter(it => left.has(it.0) and not left.has(it.1))
  }
}
