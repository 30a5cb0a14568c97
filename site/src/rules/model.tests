// A slow model of the whole job, written from README.md. It has its own words, points, mending and
// wrapping, and calls none of the page's, so that it can't agree with their mistakes.
//
// It leaves out what the page only guesses: abbreviations, brackets and the automatic comma.
import sim
import ./blurb { Blurb }
import ./fitting { Galley }
import ./mending
import ./phrase { Choice, Importance, JoinMark, Phrase, Span }
import ./ties { Link, Pin, Setting, Terms }
import ./wrapping { Room }

const word_count = 10
const vocabulary: List<Text> = ["a", "an", "old", "elk", "wild", "swim", "ill", "mime"]
const marks: List<Text> = ["", "", "", "", ",", ";", ".", "?"]
const wordings: List<Text> = ["imp", "a", "mild ewe", "see an", "immemorial mammoths"]
const openings: List<Text> = [", ", ";", " : ", "—", "— ", "…", "... ", ". ", "?"]
const closings: List<Text> = ["", "", "", "—", " —"]
const points_by_stars = [0, 10, 20, 40, 80, 160]

data TypedWord { letters: Text, mark: Text }

data TypedWording { opening: Text, words: Text, closing: Text }

data Marked {
  from: Int,
  to: Int,
  stars: Int,
  is_optional: Bool,
  wordings: List<TypedWording>,
  join: JoinMark,
}

data Description {
  words: List<TypedWord>,
  phrases: List<Marked>,
  has_capitals: Bool,
  mends_articles: Bool,
}

// A word of a version, which stands for the typed words from `from` up to `to`. A wording's first
// word has its `opening`, and its last has its `closing`.
data Said {
  letters: Text,
  from: Int,
  to: Int,
  wording_of: Marked?,
  opening: Text = "",
  closing: Text = "",
}

fn TypedWording.text(self) -> Text { @opening + @words + @closing }

fn capital(word: Str) -> Text { word[..1].upper_ascii() + word[1..] }

fn is_article(word: Str) -> Bool { word.lower_ascii() is "a" | "an" }

fn as_typed(words: [TypedWord]) -> Text { words.map(it => it.letters + it.mark).join(" ") }

// Letters differ in width, so a wrong capital or article can change what fits.
fn width_of(text: Str) -> Int {
  text.bytes.sum(byte => match byte {
    'A'..='Z' => 4
    'm' | 'w' | '?' => 3
    'i' | 'l' | ' ' | ',' | '.' => 1
    else => 2
  })
}

fn Description.is_inside_cut(self, choices: [Choice], index: Int) -> Bool {
  for outer in 0..index {
    if choices[outer] != :keep and @phrases[index].to <= @phrases[outer].to { return true }
  }

  false
}

fn Description.combinations(self) -> List<List<Choice>> {
  var combinations: List<List<Choice>> = [[]]
  for index, phrase in @phrases {
    var options = List.filled_by(phrase.wordings.size, wording => Choice.shorten(wording))
    options.push(:keep)
    if phrase.is_optional { options.push(:drop) }
    combinations = combinations.flat_map(earlier => {
      open: List<Choice> = if @is_inside_cut(earlier, index) { [:drop] } else { options }
      open.map(choice => earlier + [choice])
    })
  }

  combinations.filter(choices => not @keeps_an_empty_phrase(choices))
}

fn Description.keeps_an_empty_phrase(self, choices: [Choice]) -> Bool {
  said = @say(choices)
  for index, phrase in @phrases {
    is_shown = said.any(word => phrase.from <= word.from < phrase.to)
    if choices[index] == :keep and not is_shown { return true }
  }

  false
}

fn Description.points(self, choices: [Choice]) -> Int {
  var total = 0
  for index, phrase in @phrases {
    full = points_by_stars[phrase.stars]
    length = as_typed(@words[phrase.from..phrase.to]).size - @words[phrase.to - 1].mark.size
    total += match choices[index] {
      :keep => full
      :shorten(it) => {
        shorter = phrase.wordings[it].text().trim().char_count()
        min(full * (length + shorter) / (2 * length), full - 1)
      }
      :drop => 0
    }
  }

  total
}

// The outermost phrase that begins at `place` and isn't kept.
fn Description.cut_at(self, choices: [Choice], place: Int) -> (Marked, Choice)? {
  for index, phrase in @phrases {
    if phrase.from == place and choices[index] != :keep { return (phrase, choices[index]) }
  }

  none
}

fn Description.say(self, choices: [Choice]) -> List<Said> {
  var said = List<Said>(), from = 0
  while from < @words.size {
    (phrase, choice) = @cut_at(choices, from) else {
      said.push(Said { letters: @words[from].letters, from, to: from + 1, wording_of: none })
      from += 1
      continue
    }

    if choice is :shorten(index) {
      (wording, first) = (phrase.wordings[index], said.size)
      for letters in wording.words.words() {
        said.push(Said { letters, from, to: phrase.to, wording_of: phrase })
      }

      said[first].opening = wording.opening
      said[said.size - 1].closing = wording.closing
    }

    from = phrase.to
  }

  said
}

// The mark that stands between two words. `right` is none at the end of the version.
fn Description.mark_at_join(self, choices: [Choice], left: Said, right: Said?) -> Text {
  (next, opening) = (right?.from else @words.size, right?.opening else "")
  var typed: List<Text> = [@words[left.to - 1].mark], place = left.to
  var join = left.wording_of?.join else JoinMark.automatic
  while place < next and @cut_at(choices, place) is some((dropped, _)) {
    typed.push(@words[dropped.to - 1].mark)
    if dropped.join != :automatic { join = dropped.join }
    place = dropped.to
  }

  if typed.first_where(mark => mark is "." | "?") is some(ending) { return ending }
  if join == :period { return "." }
  if next == @words.size { return "" }
  if opening == "— " { return " —" }
  if opening.trim() is "," | ";" | ":" | "—" { return opening.trim() }
  if join == :comma { return "," }
  if typed.has(";") { return ";" }
  if left.closing != "" { return left.closing }
  if join == :automatic and typed.has(",") { "," } else { "" }
}

// Each word of a version, with its punctuation.
fn Description.show(self, choices: [Choice]) -> List<Text> {
  said = @say(choices)
  var shown = List<Text>(), begins_sentence = true
  for index, word in said {
    next = said.get(index + 1)
    next_place = next?.from else @words.size
    var letters = word.letters, mark = ""
    if word.wording_of is none and next?.wording_of is none and next_place == word.to {
      mark = @words[word.from].mark
    } else if next_place >= word.to {
      mark = @mark_at_join(choices, word, next)
      if @mends_articles and is_article(letters) and mark == "" and next is some(noun) {
        letters = letters[..1] + if "aeiouAEIOU".has(noun.letters[0]) { "n" } else { "" }
      }
    }

    if begins_sentence and @has_capitals { letters = capital(letters) }
    ellipsis = if word.opening is "…" | "... " { word.opening } else { "" }
    shown.push(ellipsis + letters + mark)
    begins_sentence = mark is "." | "?"
  }

  shown
}

fn joined(line: Str, word: Str) -> Text {
  if line.ends_with("—") and not line.ends_with(" —") { line + word } else { "{line} {word}" }
}

fn wrapped(words: [Text], room: Room) -> List<Text>? {
  var lines = List<Text>()
  for word in words {
    if width_of(word) > room.width { return none }
    if lines.last() is some(line) and width_of(joined(line, word)) <= room.width {
      lines[lines.size - 1] = joined(line, word)
    } else {
      lines.push(word)
    }
  }

  if lines.size <= room.lines { lines } else { none }
}

// The code points of the text that Copy gives, which has no line breaks.
fn characters_in(words: [Text]) -> Int {
  var text = ""
  for word in words {
    text = if text == "" { word } else { joined(text, word) }
  }

  text.char_list().size
}

fn random_words(has_capitals: Bool) -> List<TypedWord> {
  var words = List<TypedWord>()
  for _ in 0..word_count {
    var letters = copy vocabulary[Sim.below(vocabulary.size)]
    var mark = copy marks[Sim.below(marks.size)]

    // The page would have to guess at "A.", and at a "?" before a word in lower case.
    if is_article(letters) or (mark == "?" and not has_capitals) { mark = "" }
    if has_capitals and (words.last()?.mark else ".") is "." | "?" { letters = capital(letters) }
    words.push(TypedWord { letters, mark })
  }

  words
}

fn random_wording() -> TypedWording {
  TypedWording {
    opening: if Sim.below(2) == 0 { "" } else { openings[Sim.below(openings.size)] },
    words: wordings[Sim.below(wordings.size)],
    closing: closings[Sim.below(closings.size)],
  }
}

fn random_phrase(words: [TypedWord]) -> Marked {
  from = Sim.below(word_count)
  to = min(from + 1 + Sim.below(4), word_count)
  touches_comma = words.get(from - 1)?.mark == "," or words[to - 1].mark == ","
  is_optional = Sim.below(4) > 0
  joins = JoinMark.all.filter(join => join != :automatic or not (is_optional and touches_comma))
  Marked {
    from,
    to,
    stars: 1 + Sim.below(5),
    is_optional,
    wordings: List.filled_by(Sim.below(3), _ => random_wording()),
    join: joins[Sim.below(joins.size)],
  }
}

fn random_description(has_capitals: Bool, mends_articles: Bool) -> Description {
  words = random_words(has_capitals)
  var phrases = List<Marked>()
  for _ in 0..6 {
    new = random_phrase(words)
    clashes = phrases.any(
      it => (it.from, it.to) == (new.from, new.to)
        or it.from < new.from < it.to < new.to
        or new.from < it.from < new.to < it.to
    )
    if not clashes { phrases.push(new) }
  }

  phrases.sort_by(it => (it.from, -it.to))
  Description { words, phrases, has_capitals, mends_articles }
}

fn Description.galley(self) -> Galley {
  phrases = @phrases.map(it => Phrase {
    span: Span { from: it.from, to: it.to },
    is_optional: it.is_optional,
    wordings: it.wordings.map(wording => wording.text()),
    importance: Importance.all[it.stars - 1],
    join_mark: it.join,
  })

  blurb = Blurb(as_typed(@words), phrases.reversed(), @mends_articles)
  Galley(blurb, texts => texts.map(text => u32(width_of(text))))
}

test "a box gets the points and the lines that the model works out" (
  has_capitals: Bool,
  mends_articles: Bool,
  widths: [u8; 4],
) {
  description = random_description(has_capitals, mends_articles)
  galley = description.galley()
  combinations = description.combinations()
  versions = combinations.map(it => (description.show(it), description.points(it)))
  for index, width in widths {
    room = Room { width: u32(width % (130 / (index + 1))), lines: u32(index + 1) }
    best = versions.filter(it => wrapped(it.0, room) is not none).map(it => it.1).max()
    found = galley.fit(room, Terms {})
    expect found?.points == best
    expect galley.can_fit(room, Terms {}) == (best is not none)

    version = found else continue
    expect combinations.has(version.choices) and description.points(version.choices) == best
    lines = version.lines.map(line => mending.text_of(version.pieces[line.from..line.to]))
    expect wrapped(description.show(version.choices), room) == lines
  }
}

// Here a phrase is known by its position among the description's.
data Need { phrase: Int, wording: Int?, needed: Int }

data Pinned { phrase: Int, setting: Setting }

// This goes by the words that are said, and not by the choices.
fn shows(said: [Said], phrase: Marked) -> Bool {
  said.any(word => phrase.from <= word.from and word.to <= phrase.to)
}

fn Description.meets_need(self, choices: [Choice], need: Need) -> Bool {
  said = @say(choices)
  is_used = match need.wording {
    some(index) => choices[need.phrase] == :shorten(index)
    none => shows(said, @phrases[need.phrase])
  }

  not is_used or shows(said, @phrases[need.needed])
}

fn Description.meets_pin(self, choices: [Choice], pin: Pinned) -> Bool {
  is_inside_cut = @is_inside_cut(choices, pin.phrase)
  match pin.setting {
    :shown => not is_inside_cut and shows(@say(choices), @phrases[pin.phrase])
    :kept => not is_inside_cut and choices[pin.phrase] == :keep
    :wording(index) => not is_inside_cut and choices[pin.phrase] == :shorten(index)
    :dropped => is_inside_cut or not shows(@say(choices), @phrases[pin.phrase])
  }
}

fn Description.random_needs(self) -> List<Need> {
  needs = List.filled_by(Sim.below(9), _ => {
    phrase = Sim.below(@phrases.size)
    wording = Sim.below(@phrases[phrase].wordings.size + 1) - 1
    Need {
      phrase,
      wording: if wording < 0 { none } else { wording },
      needed: Sim.below(@phrases.size),
    }
  })

  needs.filter(need => need.phrase != need.needed)
}

fn Description.random_pin(self) -> Pinned {
  phrase = Sim.below(@phrases.size)
  var settings = List.filled_by(@phrases[phrase].wordings.size, index => Setting.wording(index))
  settings.extend([:shown, :kept])
  if @phrases[phrase].is_optional { settings.push(:dropped) }
  Pinned { phrase, setting: settings[Sim.below(settings.size)] }
}

fn Description.terms(self, needs: [Need], pins: [Pinned]) -> Terms {
  spans = @phrases.map(it => Span { from: it.from, to: it.to })
  Terms {
    links: needs.map(it => Link {
      phrase: spans[it.phrase],
      wording: it.wording.map(index => Size(index)),
      needed: spans[it.needed],
    }),
    pins: pins.map(it => Pin { phrase: spans[it.phrase], screen: :amber, setting: it.setting }),
  }
}

test "with links and pins, a box gets the best version that the model says obeys them" (
  has_capitals: Bool,
  widths: [u8; 4],
) {
  set_time_limit(120s)
  description = random_description(has_capitals, mends_articles: true)
  galley = description.galley()
  needs = description.random_needs()
  linked =
    description.combinations().filter(it => needs.all(need => description.meets_need(it, need)))
  for index, width in widths {
    pins = List.filled_by(Sim.below(4), _ => description.random_pin())
    terms = description.terms(needs, pins)
    obeying = linked.filter(it => pins.all(pin => description.meets_pin(it, pin)))
    expect galley.has_conflict(terms) == obeying.is_empty()

    room = Room { width: u32(20 + width % (110 / (index + 1))), lines: u32(index + 1) }
    fitting = obeying.filter(it => wrapped(description.show(it), room) is not none)
    best = fitting.map(it => description.points(it)).max()
    found = galley.fit(room, terms)
    expect found?.points == best
    expect galley.can_fit(room, terms) == (best is not none)

    version = found else continue
    expect fitting.has(version.choices) and description.points(version.choices) == best
    lines = version.lines.map(line => mending.text_of(version.pieces[line.from..line.to]))
    expect wrapped(description.show(version.choices), room) == lines
  }
}

test "under a limit, a box gets the best version that the model says is within it" (
  has_capitals: Bool,
  has_ties: Bool,
  widths: [u8; 4],
) {
  set_time_limit(120s)
  description = random_description(has_capitals, mends_articles: true)
  galley = description.galley()
  needs = if has_ties { description.random_needs() } else { [] }
  pins = List.filled_by(if has_ties { Sim.below(2) } else { 0 }, _ => description.random_pin())
  terms = description.terms(needs, pins)
  obeying = description.combinations()
    .filter(it => needs.all(need => description.meets_need(it, need)))
    .filter(it => pins.all(pin => description.meets_pin(it, pin)))
  for index, width in widths {
    box = Room { width: u32(130 / (index + 1) - width % 16), lines: u32(index + 1) }
    fitting = obeying.filter(it => wrapped(description.show(it), box) is not none)
    versions = fitting.map(it => (characters_in(description.show(it)), description.points(it)))

    // The limit is just what some version has, or one less.
    limit = max((versions.get(Sim.below(max(versions.size, 1)))?.0 else 40) - Sim.below(2), 1)
    room = Room { ..box, limit: u32(limit) }
    best = versions.filter(it => it.0 <= limit).map(it => it.1).max()
    found = galley.fit(room, terms)
    expect found?.points == best
    expect galley.can_fit(room, terms) == (best is not none)

    version = found else continue
    expect fitting.has(version.choices) and description.points(version.choices) == best
    expect version.text().char_count() == characters_in(description.show(version.choices))
    expect version.text().char_count() <= limit
  }
}
