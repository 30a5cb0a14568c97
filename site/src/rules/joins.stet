// What the description and the writer say about the join between two of a version's words. Only
// claims use this. `right` is none at the end of a version.
import ./blurb { Blurb }
import ./choosing { Token }
import ./phrase { Comma, Phrase }

// The phrase lies between two places, and isn't just part of another that does.
pub spec fn is_dropped_between(blurb: Blurb, from: Int, to: Int, phrase: Phrase) -> Bool {
  from <= phrase.span.from and phrase.span.to <= to and not any outer in blurb.phrases {
    from <= outer.span.from and outer.span.to <= to and outer.span.surrounds(phrase.span)
  }
}

pub spec fn is_dropped_at(blurb: Blurb, left: Token, right: Token?, phrase: Phrase) -> Bool {
  is_dropped_between(blurb, left.span.to, right?.span.from else blurb.words.size, phrase)
}

// A sentence ended after the word on the left, or after a phrase that's dropped here.
pub spec fn has_typed_ending(blurb: Blurb, left: Token, right: Token?) -> Bool {
  opaque
  left.word.pause == :stop or any phrase in blurb.phrases {
    is_dropped_at(blurb, left, right, phrase) and blurb.words[phrase.span.to - 1].pause == :stop
  }
}

// The phrase is dropped at the join, or its wording comes just before it.
spec fn has_a_say(blurb: Blurb, left: Token, right: Token?, phrase: Phrase) -> Bool {
  is_dropped_at(blurb, left, right, phrase) or (not left.is_original and phrase.span == left.span)
}

// Of the phrases at the join, the last that isn't on Automatic has this choice.
pub spec fn is_chosen(blurb: Blurb, left: Token, right: Token?, choice: Comma) -> Bool {
  opaque
  any phrase in blurb.phrases {
    has_a_say(blurb, left, right, phrase)
      and phrase.comma == choice
      and every later in blurb.phrases {
        if has_a_say(blurb, left, right, later) and phrase.span.from < later.span.from {
          later.comma == :automatic
        }
      }
  }
}

// The byte is in the marks that were typed after the word on the left, or after a dropped phrase.
pub spec fn was_typed_at(blurb: Blurb, left: Token, right: Token?, byte: u8) -> Bool {
  left.tail.bytes.has(byte)
    or left.word.mark.bytes.has(byte)
    or left.word.after.bytes.has(byte)
    or any phrase in blurb.phrases {
      is_dropped_at(blurb, left, right, phrase)
        and blurb.words[phrase.span.to - 1].mark.bytes.has(byte)
    }
}
