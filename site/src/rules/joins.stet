// What the description and the writer say about the join between two of a version's words. Only
// claims use this. `right` is none at the end of a version.
import ./blurb { Blurb }
import ./choosing { Token }
import ./english
import ./mending { Closing, Opening }
import ./phrase { JoinMark, Phrase }
import ./wording { Mark }
import ./words { Word }

// The phrase lies between two places, and isn't just part of another that does.
pub spec fn is_dropped_between(blurb: Blurb, from: Int, to: Int, phrase: Phrase) -> Bool {
  from <= phrase.span.from and phrase.span.to <= to and not any outer in blurb.phrases {
    from <= outer.span.from and outer.span.to <= to and outer.span.surrounds(phrase.span)
  }
}

spec fn is_dropped_at(blurb: Blurb, left: Token, right: Token?, phrase: Phrase) -> Bool {
  is_dropped_between(blurb, left.span.to, right?.span.from else blurb.words.size, phrase)
}

// A sentence ended after the word on the left, or after a phrase that's dropped here.
pub spec fn has_typed_ending(blurb: Blurb, left: Token, right: Token?) -> Bool {
  opaque
  left.word.pause == :stop
    or any phrase in blurb.phrases { is_dropped_ending(blurb, left, right, phrase) }
}

// Of the sentences that end at the join, this word ends the first.
pub spec fn is_first_ending(blurb: Blurb, left: Token, right: Token?, word: Word?) -> Bool {
  opaque
  if left.word.pause == :stop { return word == left.word }
  any first in blurb.phrases {
    is_dropped_ending(blurb, left, right, first)
      and word == blurb.words[first.span.to - 1]
      and every other in blurb.phrases {
        if is_dropped_ending(blurb, left, right, other) { first.span.to <= other.span.to }
      }
  }
}

spec fn is_dropped_ending(blurb: Blurb, left: Token, right: Token?, phrase: Phrase) -> Bool {
  is_dropped_at(blurb, left, right, phrase) and blurb.words.get(phrase.span.to - 1)?.pause == :stop
}

// The phrase is dropped at the join, or its wording comes just before it.
spec fn has_a_say(blurb: Blurb, left: Token, right: Token?, phrase: Phrase) -> Bool {
  is_dropped_at(blurb, left, right, phrase) or (not left.is_original and phrase.span == left.span)
}

// Of the phrases at the join, the last that isn't on Automatic has this choice.
pub spec fn is_chosen(blurb: Blurb, left: Token, right: Token?, choice: JoinMark) -> Bool {
  opaque
  any phrase in blurb.phrases {
    has_a_say(blurb, left, right, phrase)
      and phrase.join_mark == choice
      and every later in blurb.phrases {
        if has_a_say(blurb, left, right, later) and phrase.span.from < later.span.from {
          later.join_mark == :automatic
        }
      }
  }
}

// The byte is in the marks that were typed after the word on the left, or after a dropped phrase.
pub spec fn was_typed_at(blurb: Blurb, left: Token, right: Token?, byte: u8) -> Bool {
  is_own_mark(blurb, left, right, byte)
    or left.word.mark.bytes.has(byte)
    or left.word.after.bytes.has(byte)
    or any phrase in blurb.phrases {
      is_dropped_at(blurb, left, right, phrase)
        and blurb.words[phrase.span.to - 1].mark.bytes.has(byte)
    }
}

// The byte is in a mark that belongs to the word on the left, or to its quotation.
pub spec fn is_own_mark(blurb: Blurb, left: Token, right: Token?, byte: u8) -> Bool {
  left.tail.bytes.has(byte)
    or left.word.own_mark.bytes.has(byte)
    or any place in left.span.from..(right?.span.from else blurb.words.size) {
      ends_quotation_with(left, blurb.words.get(place), byte)
    }
}

// A word that's gone leaves its own mark only in brackets or a quotation that it shared with
// `left`.
spec fn ends_quotation_with(left: Token, gone: Word?, byte: u8) -> Bool {
  word = gone else return false
  word.own_mark.bytes.has(byte) and word.pairs.last() is some(pair) and left.word.pairs.has(pair)
}

// No sentence ended at this join as it was typed, and the writer hasn't chosen Period.
spec fn runs_on(blurb: Blurb, left: Token, right: Token?) -> Bool {
  not has_typed_ending(blurb, left, right) and not is_chosen(blurb, left, right, :period)
}

spec fn takes_period(blurb: Blurb, left: Token, right: Token?) -> Bool {
  left.span != right?.span
    and not has_typed_ending(blurb, left, right)
    and is_chosen(blurb, left, right, :period)
}

pub spec fn are_openers(marks: [u8]) -> Bool {
  every byte in marks { "([“‘«\"'¿¡".bytes.has(byte) }
}

pub spec fn is_in_closer(byte: u8) -> Bool { ")]”’»\"'".bytes.has(byte) }

// One of the description's brackets or quotations opens at the join.
spec fn opens_a_pair(left: Token, right: Token) -> Bool {
  any pair in right.word.pairs { pair.wording_at is none and not left.word.pairs.has(pair) }
}

// The mark that the wording on the right begins with, unless it would come straight after an
// opener.
spec fn offered_mark(left: Token, right: Token?) -> Mark? {
  next = try right
  if opens_a_pair(left, next) { none } else { next.opening_mark }
}

// Beyond what was typed at the join, or at the start of the wording after it, these have only a
// comma and closing brackets or quotes.
spec fn adds_no_ending(blurb: Blurb, left: Token, right: Token?, marks: [u8]) -> Bool {
  every byte in marks {
    was_typed_at(blurb, left, right, byte)
      or (offered_mark(left, right) is some(mark) and mark.text().bytes.has(byte))
      or byte == ','
      or is_in_closer(byte)
  }
}

// A sentence ended ahead of a dash, after the word on the left or after a phrase that's dropped.
pub spec fn has_ending_before_dash(blurb: Blurb, left: Token, right: Token?) -> Bool {
  opaque
  left.word.ends_before_dash() or any phrase in blurb.phrases {
    is_dropped_at(blurb, left, right, phrase) and blurb.words[phrase.span.to - 1].ends_before_dash()
  }
}

// The wording on the right begins with a mark, and no sentence, bracket or quotation starts there.
pub spec fn due_mark(blurb: Blurb, left: Token, right: Token?) -> Mark? {
  is_midsentence = runs_on(blurb, left, right) and not has_ending_before_dash(blurb, left, right)
  begins_wording = right is some(next) and not next.is_original and next.span != left.span
  if is_midsentence and begins_wording { offered_mark(left, right) } else { none }
}

// The mark comes last, and has a space after it unless it's a dash that was typed with none. Ahead
// of it there's no other pause, but just what's the word's own, or closes its brackets.
spec fn shows_mark(blurb: Blurb, left: Token, right: Token?, closing: Closing, mark: Mark) -> Bool {
  ahead = closing.marks.bytes.strip_suffix(mark.text()) else return false
  closing.is_spaced == (mark.sign.pause != :dash or mark.is_spaced)
    and ahead.starts_with(left.tail)
    and every byte in ahead { is_own_mark(blurb, left, right, byte) or is_in_closer(byte) }
}

pub spec fn ends_with_mark(text: [u8]) -> Bool {
  text.last() is some('.' | '!' | '?') or text.ends_with("…")
}

pub spec fn ends_sentence(text: [u8]) -> Bool {
  any end in 0..=text.size {
    ends_with_mark(text[..end]) and every at in end..text.size { is_in_closer(text[at]) }
  }
}

// A wording's own "?" or "!" will do in place of a period.
spec fn shows_an_ending(token: Token, closing: Closing) -> Bool {
  opaque
  has_own = (token.tail.has('?') or token.tail.has('!')) and closing.marks.starts_with(token.tail)
  closing.is_spaced and (has_own or ends_sentence(token.word.letters + closing.marks))
}

spec fn uses_capitals(blurb: Blurb) -> Bool {
  any word in blurb.words { english.is_capitalized(word.letters) }
}

// What's shown on each side of a join keeps a sentence going, or ends it for the writer's Period.
pub spec fn closes_rightly(blurb: Blurb, left: Token, right: Token?, closing: Closing) -> Bool {
  opaque
  if due_mark(blurb, left, right) is some(mark)
      and not shows_mark(blurb, left, right, closing, mark) {
    return false
  }

  if runs_on(blurb, left, right) { return adds_no_ending(blurb, left, right, closing.marks) }
  not takes_period(blurb, left, right) or shows_an_ending(left, closing)
}

pub spec fn opens_rightly(blurb: Blurb, left: Token?, right: Token, opening: Opening) -> Bool {
  opaque
  ellipsis = if right.has_ellipsis { right.word.before } else { "" }
  openers = opening.marks.strip_suffix(ellipsis) else return false
  if opening.marks != right.word.before and not are_openers(openers) { return false }
  previous = left else return true
  if runs_on(blurb, previous, right) { return not opening.needs_capital }
  not takes_period(blurb, previous, right) or opening.needs_capital == uses_capitals(blurb)
}

// The two differ only in what's chosen for their joins.
pub spec fn differ_only_at_joins(a: Blurb, b: Blurb) -> Bool {
  a.words == b.words and a.phrases.map(it => it.span) == b.phrases.map(it => it.span)
}

pub proof fn endings_are_the_same(a: Blurb, b: Blurb, left: Token, right: Token?) {
  require differ_only_at_joins(a, b)
  claim has_typed_ending(a, left, right) == has_typed_ending(b, left, right)
  claim every one: Word? {
    every other: Word? {
      if is_first_ending(a, left, right, one) and is_first_ending(b, left, right, other) {
        one == other
      }
    }
  }

  prove every index, phrase in a.phrases { phrase.span == b.phrases[index].span }
}
