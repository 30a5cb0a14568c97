// Decides which punctuation is left standing where phrases have been taken out.
import ./blurb { Blurb }
import ./choosing { Token }
import ./english
import ./joins { has_typed_ending, is_chosen, is_dropped_between, was_typed_at }
import ./phrase { JoinMark, Phrase, Span }
import ./sentences
import ./words { Pause, Word }

// The pause that the writer's choice of Period makes, where no sentence ended already.
pub const writers_period = Word {
  letters: "",
  start: 0,
  end: 0,
  before: "",
  after: ".",
  is_spaced: true,
  pause: :stop,
  mark: ".",
  pairs: [],
}

// Returns the word whose punctuation goes after `left`, or none if the text just runs on.
pub fn surviving_pause(blurb: Blurb, left: Token, right: read Token?) -> Word? {
  spec had_ended = has_typed_ending(blurb, left, right)
  claim (result?.pause == :stop) == (had_ended or is_chosen(blurb, left, right, :period))
  claim if had_ended { joins.is_first_ending(blurb, left, right, result) }
  claim if not had_ended and is_chosen(blurb, left, right, :period) { result == writers_period }
  claim if result is some(donor) and donor.pause != :stop {
    every byte in donor.mark.bytes { byte == ',' or was_typed_at(blurb, left, right, byte) }
  }

  claim if result is some(donor) and donor.ends_before_dash() {
    joins.has_ending_before_dash(blurb, left, right)
  }

  dropped = phrases_between(blurb, left.span.to, right?.span.from else blurb.words.size)

  // Punctuation inside a phrase goes with it, so only what follows each one is in question.
  candidates = [left.word] + dropped.map(phrase => blurb.words[phrase.span.to - 1])
  prove (any word in candidates { word.pause == :stop }) == had_ended
  prove every word in candidates {
    every byte in word.mark.bytes { was_typed_at(blurb, left, right, byte) }
  }

  if candidates.first_where(word => word.pause == :stop) is some(ending) { return ending }

  match (writers_mark(blurb, left, proof_only(right), dropped), right) {
    (:period, _) => writers_period
    (_, none) => none
    (:comma, _) => Word { ..left.word, after: ",", mark: ",", pause: :comma }
    (:no_comma, _) => strongest(candidates.filter(word => word.pause != :comma))
    (:automatic, some(next)) => {
      word = try strongest(candidates)
      if word.pause != :comma or keeps_comma(blurb, left, next, candidates) { word } else { none }
    }
  }
}

// A wording's opening mark takes the place of the pause ahead of it, unless it would then begin a
// sentence, a bracket or a quotation.
pub fn shown_pause(blurb: Blurb, left: Token, right: read Token?) -> Word? {
  claim if joins.due_mark(blurb, left, right) is some(mark) { result == mark.after(left.word) }

  survivor = surviving_pause(blurb, left, right)
  next = right else return survivor
  mark = next.opening_mark else return survivor
  has_ended = survivor is some(word) and (word.pause == :stop or word.ends_before_dash())
  has_opened =
    next.word.pairs.any(pair => pair.wording_at is none and not left.word.pairs.has(pair))
  if has_ended or has_opened { survivor } else { mark.after(left.word) }
}

// The "?" of "“Why [now]?” he asks" is the quotation's, and outlasts the word that it follows.
pub fn mark_of_quotation(blurb: Blurb, left: Token, right: read Token?) -> Text {
  claim every byte in result.bytes { joins.is_own_mark(blurb, left, right, byte) }

  from = if left.is_original { left.span.to } else { left.span.from }
  pair = blurb.words.get(from - 1)?.pairs.last() else return ""
  end = blurb.words.find_last_where(word => word.pairs.has(pair)) else return ""
  last = blurb.words[end]
  is_gone = from <= end < (right?.span.from else blurb.words.size)
  shares_pair = left.word.pairs.has(pair) and last.pairs.last() == pair
  is_loud = last.own_mark.has('?') or last.own_mark.has('!')
  if is_gone and shares_pair and is_loud { last.own_mark } else { "" }
}

// If the phrases at a join disagree, the last one decides.
fn writers_mark(
  blurb: Blurb,
  left: Token,
  right: ProofOnly<Token?>,
  dropped: [Phrase],
) -> JoinMark {
  proved require are_dropped_between(
    blurb,
    left.span.to,
    right?.span.from else blurb.words.size,
    dropped,
  )
  claim every choice: JoinMark {
    if choice != :automatic { (result == choice) == is_chosen(blurb, left, right, choice) }
  }

  if dropped.last_where(it => it.join_mark != :automatic) is some(phrase) {
    return phrase.join_mark
  }

  if left.is_original { :automatic } else { blurb.phrase_at(left.span)?.join_mark else :automatic }
}

spec fn are_dropped_between(blurb: Blurb, from: Int, to: Int, dropped: [Phrase]) -> Bool {
  are_dropped_among(blurb, from, to, dropped, blurb.phrases)
}

spec fn are_dropped_among(
  blurb: Blurb,
  from: Int,
  to: Int,
  dropped: [Phrase],
  among: [Phrase],
) -> Bool {
  (every phrase in dropped {
    among.has(phrase) and is_dropped_between(blurb, from, to, phrase)
  })
    and (every phrase in among {
      if is_dropped_between(blurb, from, to, phrase) { dropped.has(phrase) }
    })
    and every later in 0..dropped.size {
      every earlier in 0..later { dropped[earlier].span.to <= dropped[later].span.from }
    }
}

// The outermost phrases that make up an omission.
fn phrases_between(blurb: Blurb, from: Size, to: Size) -> List<Phrase> {
  claim are_dropped_between(blurb, from, to, result)

  var found = List<Phrase>(), place = from
  for index, phrase in blurb.phrases {
    invariant are_dropped_among(blurb, from, to, found, blurb.phrases[..index])
    invariant every passed in blurb.phrases[..index] {
      if from <= passed.span.from and passed.span.to <= to { passed.span.to <= place }
    }

    invariant place == (found.last()?.span.to else from)

    if phrase.span.from >= place and phrase.span.to <= to {
      found.push(phrase)
      place = phrase.span.to
    }
  }

  found
}

// Two dashes enclose an aside, and both go with it.
fn strongest(candidates: [Word]) -> Word? {
  claim if result is some(word) { candidates.has(word) }

  has_dash_pair = count_of(candidates, :dash) >= 2
  pauses = candidates.filter(
    word => word.pause != :unbroken and not (has_dash_pair and word.pause == :dash)
  )
  pauses.max_by(word => Int(word.pause))
}

fn count_of(candidates: [Word], pause: Pause) -> Int { candidates.count(it => it.pause == pause) }

fn keeps_comma(blurb: Blurb, left: Token, right: Token, candidates: [Word]) -> Bool {
  if candidates.size == 1 { return true }
  if strands_comma(blurb, left, right) { return false }
  before = blurb.words[sentences.start_of(blurb.words, left.span.to - 1)..left.span.to]
  omitted = blurb.words[left.span.to..right.span.from]
  after = [right.word] + blurb.words[right.span.to..min(right.span.to + 3, blurb.words.size)]

  if left.word.pause != :comma and english.leans_forward(left.word.letters) { return false }
  if count_of(candidates, :comma) >= 2 { return keeps_one_of_a_pair(before, omitted, after) }
  if left.word.pause == :comma { return keeps_comma_before(before, omitted, after) }
  not is_first_item(before, omitted, after)
}

// The comma goes in "this [gripping], funny tale", but not in "a mother of two [boys], Ann …".
fn strands_comma(blurb: Blurb, left: Token, right: Token) -> Bool {
  if not english.may_lead_noun(left.word.letters) { return false }
  next = right.word.letters
  if english.is_capitalized(next) or english.is_function_word(next) { return false }
  (omission_start, _) = blurb.bytes_of(Span { from: left.span.to, to: right.span.from })
  typed_between = blurb.text[blurb.words[left.span.to - 1].end..omission_start]
  words.trimmed(left.tail + left.word.after + typed_between).is_empty()
}

// The comma goes with the phrase in "starring [Ann], Bo and Cy", but not in "Mara [Voss], 42, …".
fn is_first_item(before: [Word], omitted: [Word], after: [Word]) -> Bool {
  left = before[before.size - 1].letters
  if english.begins_list(left) { return true }
  ends_name = english.is_capitalized(left) and english.is_capitalized(omitted[0].letters)
  ends_item = before.get(before.size - 2)?.pause == :comma
  ends_introduction =
    english.begins_introduction(before[0].letters) and count_of(before, :comma) == 0
  continues_list(omitted, after) and not (ends_name or ends_item or ends_introduction)
}

// Both commas go with an aside, unless the sentence needs one there anyway.
fn keeps_one_of_a_pair(before: [Word], omitted: [Word], after: [Word]) -> Bool {
  next = after[0].letters
  if english.leans_forward(before[before.size - 1].letters) { return false }
  if next is "and" | "or" { return count_of(before, :comma) >= 2 }
  english.is_conjunction(next)
    or english.is_relative(next)
    or begins_subject(next)
    or english.is_participle(next)
    or continues_list(omitted, after)
}

// The comma stays in "At dawn, [young] Mara", and goes in "love, [loss] and hope" and in
// "a dark, [funny] tale".
fn keeps_comma_before(before: [Word], omitted: [Word], after: [Word]) -> Bool {
  next = after[0].letters
  ends_introduction =
    english.begins_introduction(before[0].letters) and count_of(before, :comma) == 1
  parts_adjectives = before.size >= 2
    and english.is_determiner(before[before.size - 2].letters)
    and count_of(before, :comma) == 1
    and not english.is_function_word(omitted[0].letters)
    and not begins_subject(next)
  next is not "and" | "or" and (ends_introduction or not parts_adjectives)
}

fn begins_subject(word: Str) -> Bool {
  english.is_capitalized(word) or english.is_pronoun(word) or english.is_determiner(word)
}

// Whether a short item has been dropped, and another comes next with more to follow.
fn continues_list(omitted: [Word], after: [Word]) -> Bool {
  if omitted.size > 2 or english.is_function_word(omitted[0].letters) { return false }
  next = after[0].letters
  if english.is_function_word(next) or english.is_participle(next) { return false }
  for index in 1..min(3, after.size) {
    if after[index - 1].pause != :unbroken { return after[index - 1].pause == :comma }
    if after[index].letters is "and" | "or" { return true }
  }

  false
}
