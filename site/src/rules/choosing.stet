// Turns a choice for each phrase into the words that a version shows.
import ./blurb { Blurb }
import ./pairs { Pair }
import ./phrase { Choice, Phrase, Span, has_words }
import ./wording { Mark, Wording }
import ./words { Pause, Word }

part proofs/saying

// A word of a version. `span` is what it stands for in the description, which is the word itself
// if it's original, and the whole phrase if it's from a shorter wording.
pub data Token {
  word: Word,
  span: Span,
  is_original: Bool,
  // A wording's first word has the comma, semicolon, colon or dash that the wording began with.
  opening_mark: Mark? = none,
  // Whether what's ahead of that word has an ellipsis, and so is shown as it was typed.
  has_ellipsis: Bool = false,
  // What follows the last letters of a wording such as "Ep." or "“Yahoo!”". It makes no pause.
  tail: Text = "",
  // The pause between the last word of a wording and the one before it, if it has more than one.
  pause_ahead: Pause? = none,
}

// A required word is one that no choice can take away. A wording that's still blank is no choice.
pub spec fn is_required(blurb: Blurb, place: Int) -> Bool {
  every phrase in blurb.phrases {
    if phrase.span.has(place) {
      not phrase.is_optional and every wording in phrase.wordings { not has_words(wording) }
    }
  }
}

pub spec fn shows_word(blurb: Blurb, tokens: [Token], place: Int) -> Bool {
  0 <= place < blurb.words.size and any token in tokens {
    token.is_original and token.span.from == place and token.word == blurb.words[place]
  }
}

pub spec fn has_required_words(blurb: Blurb, tokens: [Token]) -> Bool {
  every place in 0..blurb.words.size {
    if is_required(blurb, place) { shows_word(blurb, tokens, place) }
  }
}

// The description's own words come in their original order, and none comes twice.
pub spec fn is_in_order(tokens: [Token]) -> Bool {
  every later in 0..tokens.size {
    every earlier in 0..later {
      if tokens[earlier].is_original and tokens[later].is_original {
        tokens[earlier].span.from < tokens[later].span.from
      }
    }
  }
}

// Nothing inside a dropped phrase is shown, not even a nested phrase's shorter wording.
pub spec fn honors_drops(blurb: Blurb, choices: [Choice], tokens: [Token]) -> Bool {
  choices.size == blurb.phrases.size and every index in 0..choices.size {
    if choices[index] == :drop {
      every token in tokens { not blurb.phrases[index].span.contains(token.span) }
    }
  }
}

pub fn are_allowed(blurb: Blurb, choices: [Choice]) -> Bool {
  claim if result {
    choices.size == blurb.phrases.size
      and every index in 0..choices.size { is_allowed(blurb, choices, index) }
  }

  if choices.size != blurb.phrases.size { return false }
  for index in 0..choices.size {
    if not is_allowed(blurb, choices, index) { return false }
  }

  true
}

// Even a phrase that isn't optional is dropped when the one round it is dropped or reworded.
fn is_allowed(blurb: Blurb, choices: [Choice], index: Size) -> Bool {
  require index < choices.size and choices.size == blurb.phrases.size

  phrase = blurb.phrases[index]
  if phrase.allows(choices[index]) { return true }
  choices[index] == :drop and outermost_cut(blurb, choices, phrase.span.from) != index
}

// What a version says in place of one of the description's words. A wording stands where its
// phrase began.
pub spec fn said_at(blurb: Blurb, choices: [Choice], place: Int) -> [Token] {
  opaque

  claim every token in result { token.span.from == place }

  if choices.size != blurb.phrases.size or not (0 <= place < blurb.words.size) { return [] }
  index = outermost_cut(blurb, choices, place) else return [original(blurb, place)]
  phrase = blurb.phrases[index]
  if phrase.span.from == place { said_instead(blurb, phrase, choices[index]) } else { [] }
}

pub spec fn said_instead(blurb: Blurb, phrase: Phrase, choice: Choice) -> [Token] {
  opaque

  claim every token in result { token.span == phrase.span }

  :shorten(wording) = choice else return []
  if reworded(blurb, phrase, wording) returns _ { reworded(blurb, phrase, wording) } else { [] }
}

pub spec fn said_before(blurb: Blurb, choices: [Choice], end: Int) -> [Token] {
  if end <= 0 { return [] }
  said_before(blurb, choices, end - 1) + said_at(blurb, choices, end - 1)
}

pub fn choose(blurb: Blurb, choices: [Choice]) -> List<Token> {
  require are_allowed(blurb, choices)
  claim result == said_before(blurb, choices, blurb.words.size)
  claim has_required_words(blurb, result)
  claim is_in_order(result)
  claim honors_drops(blurb, choices, result)

  // No word is lost unless a phrase that it's in has been cut.
  claim every place in 0..blurb.words.size {
    shows_word(blurb, result, place) or any index in 0..choices.size {
      choices[index] != :keep and blurb.phrases[index].span.has(place)
    }
  }

  var tokens = List<Token>()
  for place in 0..blurb.words.size {
    invariant tokens == said_before(blurb, choices, place)

    match outermost_cut(blurb, choices, place) {
      none => tokens.push(original(blurb, place))
      some(index) => if choices[index] is :shorten(wording) {
        phrase = blurb.phrases[index]
        if phrase.span.from == place { tokens.extend(reworded(blurb, phrase, wording)) }
      }
    }
  }

  tokens
}

// Of the phrases round a word that aren't kept, the outermost decides what becomes of it.
fn outermost_cut(blurb: Blurb, choices: [Choice], place: Size) -> Size? {
  require choices.size == blurb.phrases.size
  claim if result is some(index) {
    index < choices.size and choices[index] != :keep and blurb.phrases[index].span.has(place)
  }

  claim every other in 0..choices.size {
    if choices[other] != :keep and blurb.phrases[other].span.has(place) {
      result is some(index) and blurb.phrases[index].span.contains(blurb.phrases[other].span)
    }
  }

  var outermost: Size? = none
  for index, phrase in blurb.phrases {
    if choices[index] == :keep or not phrase.span.has(place) { continue }
    if outermost is some(other) and blurb.phrases[other].span.contains(phrase.span) { continue }
    outermost = index
  }

  outermost
}

pub fn original(blurb: Blurb, place: Size) -> Token {
  Token { word: blurb.words[place], span: Span { from: place, to: place + 1 }, is_original: true }
}

spec fn has_marks_of(word: Word, other: Word) -> Bool {
  word.pause == other.pause and word.mark == other.mark and word.after == other.after
}

// A shorter wording takes over the brackets round its phrase, and the pause that follows it.
pub fn reworded(blurb: Blurb, phrase: Phrase, wording: Size) -> List<Token> {
  claim not result.is_empty()
  claim every token in result { token.span == phrase.span and not token.is_original }

  // However a wording ends, its sentence ends there only if it did after the original phrase.
  claim (result.last()?.word.pause == :stop)
    == (blurb.words.get(phrase.span.to - 1)?.pause == :stop)

  // It has the wording's words, and no marks but the wording's and those that followed the phrase.
  spec parted = Wording(phrase.wordings[wording])
  spec typed = words.split(parted.body)
  spec replaced = blurb.words[phrase.span.to - 1]
  claim result.size == typed.size and every index, token in result {
    token.word.letters == typed[index].letters
      and (token.tail == "" or token.tail == typed[index].after)
      and (token.word.own_mark == ""
        or token.word.own_mark == typed[index].own_mark
        or (replaced.pause == :unbroken and token.word.own_mark == replaced.own_mark))
      and (has_marks_of(token.word, typed[index])
        or (index == typed.size - 1 and has_marks_of(token.word, replaced))
        or (index == typed.size - 1
          and parted.closing_dash is some(dash)
          and has_marks_of(token.word, dash.after(replaced))))
  }

  claim every index, token in result {
    token.opening_mark == (if index == 0 { parted.opening } else { none })
      and token.has_ellipsis == (index == 0 and parted.has_opening_ellipsis())
      and token.word.before == typed[index].before
  }

  (first, last) = (blurb.words[phrase.span.from], blurb.words[phrase.span.to - 1])
  around = first.pairs.filter(pair => last.pairs.has(pair))
  shorter = Wording(phrase.wordings[wording])
  new_words = words.split(shorter.body)
  var tokens = new_words.map(word => Token {
    word: Word {
      ..word,
      pairs: around + word.pairs.map(it => Pair { ..it, wording_at: phrase.span.from }),
      questions: questions_round(blurb, phrase.span, word, new_words[new_words.size - 1]),
    },
    span: phrase.span,
    is_original: false,
  })

  tokens[0].opening_mark = shorter.opening
  tokens[0].has_ellipsis = shorter.has_opening_ellipsis()
  pause_ahead = tokens.get(tokens.size - 2)?.word.pause
  edit ending = tokens[tokens.size - 1]
  ending.pause_ahead = pause_ahead
  has_own_mark = ending.word.pause == :stop
  if has_own_mark {
    ending.tail = ending.word.after

    // A "?" that was typed after the phrase stays, as in "Why [Los Angeles|L.A.]? he asks".
    ending.word.own_mark = if last.pause == :unbroken { last.own_mark } else { "" }
  }

  if shorter.closing_dash is some(dash) and Int(last.pause) <= Int(Pause.dash) {
    ending.word = dash.after(ending.word)
  } else if has_own_mark or Int(ending.word.pause) < Int(last.pause) {
    ending.word.pause = last.pause
    ending.word.mark = last.mark
    ending.word.after = last.after
    ending.word.is_spaced = last.is_spaced
  }

  tokens
}

// The questions that a wording's word is in, given the wording's last. If the phrase opens one and
// the wording does too, it starts where the wording says.
fn questions_round(blurb: Blurb, span: Span, word: Word, last: Word) -> List<Pair> {
  around = blurb.words[span.to - 1].questions.filter(question => {
    was_open = blurb.words.get(span.from - 1) is some(previous) and previous.questions.has(question)
    if not was_open and last.questions.any(it => it.opener == question.opener) {
      word.questions.any(it => it.opener == question.opener)
    } else {
      blurb.words[span.from].questions.has(question)
    }
  })

  around + word.questions.map(it => Pair { ..it, wording_at: span.from })
}
