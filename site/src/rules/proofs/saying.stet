// What's said over a stretch of the description.
part of choosing

pub spec fn originals(blurb: Blurb, from: Int, to: Int) -> [Token] {
  claim if 0 <= from <= to <= blurb.words.size { result.size == to - from }

  if not (0 <= from < to <= blurb.words.size) { return [] }
  originals(blurb, from, to - 1) + [original(blurb, to - 1)]
}

// Any of the first `count` phrases that's cut has ended by `place`.
pub spec fn cuts_end_by(blurb: Blurb, choices: [Choice], count: Int, place: Int) -> Bool {
  count <= choices.size and choices.size == blurb.phrases.size and every index in 0..count {
    choices[index] == :keep or blurb.phrases[index].span.to <= place
  }
}

pub proof fn saying_only_adds(blurb: Blurb, choices: [Choice], from: Int, to: Int) {
  require 0 <= from <= to
  decreases to

  spec (earlier, later) = (said_before(blurb, choices, from), said_before(blurb, choices, to))
  claim earlier.is_prefix_of(later)
  claim if earlier.size < later.size { later[later.size - 1].span.to > from }

  if from < to { saying_only_adds(blurb, choices, from, to - 1) }
}

pub proof fn uncut_words_are_said(blurb: Blurb, choices: [Choice], from: Int, to: Int) {
  require choices.size == blurb.phrases.size and 0 <= from <= to <= blurb.words.size
  require every index, phrase in blurb.phrases {
    choices[index] == :keep or phrase.span.to <= from or to <= phrase.span.from
  }

  decreases to
  claim said_before(blurb, choices, to)
    == said_before(blurb, choices, from) + originals(blurb, from, to)

  if from < to { uncut_words_are_said(blurb, choices, from, to - 1) }
}

pub proof fn a_cut_says_its_wording(blurb: Blurb, choices: [Choice], index: Size, to: Int) {
  require index < blurb.phrases.size

  spec phrase = blurb.phrases[index]

  require cuts_end_by(blurb, choices, index, phrase.span.from) and choices[index] != :keep
  require phrase.span.from < to <= phrase.span.to
  decreases to

  claim said_before(blurb, choices, to)
    == said_before(blurb, choices, phrase.span.from) + said_instead(blurb, phrase, choices[index])

  if phrase.span.from < to - 1 { a_cut_says_its_wording(blurb, choices, index, to - 1) }
}

// What's said before a place that no cut reaches across stands only for words before that place.
pub proof fn nothing_reaches_across(blurb: Blurb, choices: [Choice], to: Int, place: Int) {
  require choices.size == blurb.phrases.size and 0 <= to <= place
  require every index, phrase in blurb.phrases {
    choices[index] == :keep or not (phrase.span.from < place < phrase.span.to)
  }

  decreases to
  claim (said_before(blurb, choices, to).last()?.span.to else 0) <= place

  if to > 0 { nothing_reaches_across(blurb, choices, to - 1, place) }
}
