// These go through `Typing`, which says how much of the text is to be matched.
import ../helpers { quotes }
import ./edits { Input, Selection }
import ./english
import ./notation { parse }
import ./phrase { Phrase }
import ./retyping { Typing }
import ./samples

fn after_paste(blurb: Blurb, text: Str) -> Blurb {
  var typing = Typing(blurb)
  selection = Selection { start: 0, end: blurb.text.size }
  typing.retype(Input { text, caret: text.size, selection, is_pasted: true })
  typing.blurb
}

// As a phone's keyboard does it, which doesn't say that it's pasting.
fn after_typing_at_once(blurb: Blurb, text: Str) -> Blurb {
  var typing = Typing(blurb)
  typing.retype(Input { text, caret: text.size })
  typing.blurb
}

test "pasting a corrected copy over the whole text keeps the phrases" {
  story = parse("Mara, [3 an [1 old] spy], returns.")
  text = each("Nora, an old spy, returns.", "Nora, an old spy, goes.")
  expect quotes(after_typing_at_once(story, text)) == ["an old spy", "old"]
}

test "whichever words a pasted copy corrects, every phrase is still on its words" (picks: [u8; 4]) {
  for program in samples.first_workspace().programs {
    var text = copy program.text
    typed = program.blurb().words
    for place in reverse Set.of(picks.map(pick => pick % typed.size)).keys().sorted() {
      word = typed[place]

      // Changes to two words in a row are one rewriting, which needn't respect a phrase's ends.
      if picks.any(pick => pick % typed.size == place + 1) { continue }
      text = text[..word.start] + ["Zzz", "é{word.letters}"][place % 2] + text[word.end..]
    }

    expect after_typing_at_once(program.blurb(), text).phrases == program.phrases
    expect after_paste(program.blurb(), text).phrases == program.phrases
  }
}

test "pasting another description keeps no phrase on the small words that the two share" {
  programs = samples.first_workspace().programs
  (from, by) = (each(0..3), each(1, 2))
  (blurb, text) = (programs[from].blurb(), programs[(from + by) % 3].text)
  expect after_typing_at_once(blurb, text).phrases == [] and after_paste(blurb, text).phrases == []
}

// Pastes a text over all of the description. Both it and the result have their phrases in brackets.
fn expect_paste(before: Str, after: Str) {
  (marked, expected) = (parse(before.replace("[", "[3 ")), parse(after.replace("[", "[3 ")))
  expect after_paste(marked, expected.text) == expected
}

test "a rewritten phrase covers all that replaces it, and no other sentence" {
  expect_paste("Go. [He left a map]. Run.", "Go. [Tom hid one key]. Run.")
  expect_paste("Go. [He left a map]. Run.", "Go. [Then he hid a map of Peru]. Run.")
  expect_paste("Go. [He left a map]. Run.", "Go. It rains. [He left a key]. It snows. Run.")
  expect_paste("Go. [The cat sleeps].", "Go. The dog barks. [The cat naps].")
  expect_paste("[The dog barks]. [The cat sleeps].", "[The cat naps].")
  expect_paste("[Tom has vanished]. [He left a map].", "[Tom is gone]. [She hid a map].")
  expect_paste("Mara [Voss], [a spy], runs.", "Mara [de Vries], [once the top spy], runs.")
  expect_paste("Go, [as [old] Ann did], and [see it].", "Go, [as Ann did], and [see it]. Now.")
}

test "a phrase goes if its replacement can't be told from its neighbors'" {
  expect_paste("[Her brother] vanishes.", "Her dog barks.")
  expect_paste("Go. [He left a map]. Run.", "Go. It rains. It snows. Run.")
  expect_paste("Go. [Tom hides]. [Ann seeks]. Run.", "Go. It rains. Run.")
  expect_paste("[Tom has vanished]. Dogs bark.", "Tom dogs bark.")
}

test "a phrase doesn't run from the end of a new sentence into a repeated one" {
  pasted = after_paste(
    parse("[3 Left left left]. [3 Left left left]."),
    "Left left left. He he left. Left left left.",
  )
  expect quotes(pasted).all(quote => english.is_capitalized(quote))
}

test "a sentence is the same if just its marks are corrected, or its ending can't be found" {
  expect_paste(
    "Go. [Soon] Tom [runs]. So it is.",
    "We all wait. [Soon], Tom [runs]! Nobody else can.",
  )
  expect_paste(
    "Go now. [He left a map]. So it is.",
    "With Sam Cole Jr. [He left a map]. de Niro stars.",
  )
  expect_paste("[Tom lives]? Tom [lives].", "Tom [lives].")
}

test "a text that's put in with nothing selected is matched as a copy of the whole" {
  var typing = Typing(parse("Go. [1 Her son hid]. [2 He ran]."))
  typing.retype(Input { text: "Go. He ran.", caret: 11, is_pasted: true })
  expect typing.blurb == parse("Go. [2 He ran].")
}

test "a phrase in an unchanged sentence outlasts the one round it" {
  expect after_paste(parse("[1 [5 Tom hides]. Ann seeks]."), "Tom hides.")
    == parse("[5 Tom hides].")
}

test "a paste over part of the text changes no phrase outside it, however alike the words are" {
  for (start, end, pasted, shown) in [
    (4, 12, "Go far", "[1 Go]. [2 Go far]. [3 Go]."),
    (4, 13, "Go on up and away.", "[1 Go]. [2 Go on up and away]. [3 Go]."),
    (4, 13, "Go on up. Stop.", "[1 Go]. [2 Go on up]. Stop. [3 Go]."),
    (0, 13, "Run.", "Run. [3 Go]."),
  ] {
    var typing = Typing(parse("[1 Go]. [2 Go on up]. [3 Go]."))
    text = typing.blurb.text[..start] + pasted + typing.blurb.text[end..]
    selection = Selection { start, end }
    typing.retype(Input { text, caret: start + pasted.size, selection, is_pasted: true })
    expect typing.blurb == parse(shown)
  }
}

// There are few words to draw from, so that different sentences often share some.
type Drawn = he | left | the | map | rusty
data Sentence { start: [Drawn; 2], rest: [Drawn?; 3], is_question: Bool }
type Revision = keep | cut | move_to_end | rewrite(Sentence) | add_ahead(Sentence)

fn Sentence.words(self) -> List<Text> {
  (@start.map(it => some(it)) + @rest).filter_map(it => "{(try it).name}")
}

// If it's marked, all of it is a phrase, and its second word is a vital one.
fn Sentence.text(self, is_marked: Bool = false) -> Text {
  var all = @words()
  all[0] = english.capitalized(all[0])
  if is_marked { all[1] = "[5 {all[1]}]" }
  body = if is_marked { "[3 {all.join(" ")}]" } else { all.join(" ") }
  body + if @is_question { "?" } else { "." }
}

// Returns the sentences of a description, and those of its corrected copy.
fn drafts(revisions: [(Sentence, Revision)]) -> (List<Sentence>, List<Sentence>) {
  var corrected = List<Sentence>(), moved = List<Sentence>()
  for (sentence, revision) in revisions {
    match revision {
      :keep => corrected.push(sentence)
      :cut => {}
      :move_to_end => moved.push(sentence)
      :rewrite(other) => corrected.push(other)
      :add_ahead(other) => corrected.extend([other, sentence])
    }
  }

  (revisions.map(it => it.0), corrected + moved)
}

fn paste_sentences(first: [Sentence], second: [Sentence]) -> Blurb {
  marked = parse(first.map(it => it.text(is_marked: true)).join(" "))
  after_paste(marked, second.map(it => it.text()).join(" "))
}

test "however much a pasted copy changes, a sentence that's once in each text keeps just its phrases" (
  revisions: [(Sentence, Revision); 5],
) {
  (first, second) = drafts(revisions)
  pasted = paste_sentences(first, second)
  var from = 0
  for sentence in second {
    span = Span { from, to: from + sentence.words().size }
    from = span.to
    if [first, second].any(all => all.count(it => it.text() == sentence.text()) != 1) { continue }
    expect pasted.phrases.filter(it => it.span.from < span.to and span.from < it.span.to) == [
      Phrase { span },
      Phrase { span: Span { from: span.from + 1, to: span.from + 2 }, importance: :vital },
    ]
  }
}

test "a sentence's phrase that a pasted copy rewrites is never left on part of a sentence" (
  revisions: [(Sentence, Revision); 5],
) {
  (first, second) = drafts(revisions)
  pasted = paste_sentences(first, second)
  for phrase in pasted.phrases.filter(it => it.importance != :vital) {
    if first.any(it => it.words().join(" ") == pasted.quote(phrase.span).lower_ascii()) { continue }
    expect (pasted.words.get(phrase.span.from - 1)?.pause else :stop) == :stop
    expect pasted.words[phrase.span.to - 1].pause == :stop
  }
}
