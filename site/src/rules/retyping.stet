// Keeps each phrase on its words while the text around it is edited.
import ./blurb { Blurb }
import ./phrase { Phrase, Span }

// The bytes from `start` to `end` were replaced, and the text grew by `growth`.
data Edit { start: Int, end: Int, growth: Int }

// `caret` is where the typing ended. It tells which of two like words is the new one.
pub fn retype(blurb: Blurb, text: Str, caret: Int) -> Blurb {
  change = find_edit(blurb.text, text, caret)
  var retyped = Blurb(text, mends_articles: blurb.mends_articles)
  for phrase in blurb.phrases {
    (start, end) = follow(blurb, phrase.span, change) else continue
    span = retyped.span_over(start, end) else continue

    // If joining two words has made their phrases cross, the later phrase is given up.
    _ = retyped.mark(Phrase { ..copy phrase, span })
  }

  retyped
}

// Where the caret would be if someone had just typed the difference.
pub fn caret_after(before: Str, after: Str) -> Int {
  change = find_edit(before, after, after.size)
  change.end + change.growth
}

fn find_edit(before: Str, after: Str, caret: Int) -> Edit {
  growth = after.size - before.size
  start = before.common_prefix(after).first_bytes(max(caret - max(growth, 0), 0)).size
  unchanged_end = before[start..].common_suffix(after[start..])
  Edit { start, end: before.size - unchanged_end.size, growth }
}

// Returns a phrase's bytes in the new text, or none if it has been typed over.
fn follow(blurb: Blurb, span: Span, change: Edit) -> (Int, Int)? {
  own_words = blurb.words[span.from..span.to]
  (start, end) = (own_words[0].start, own_words[own_words.size - 1].end)
  if change.end <= start { return (start + change.growth, end + change.growth) }
  if end <= change.start { return (start, end) }

  if start <= change.start and change.end <= end {
    // A word that's typed just ahead of a phrase is joined to it until its space is typed.
    splits_first_word = start < change.start and change.end < own_words[0].end
    return (if splits_first_word { change.end + change.growth } else { start }, end + change.growth)
  }

  if own_words.all(word => change.start < word.end and word.start < change.end) { return none }
  if start < change.start {
    (start, change.start)
  } else {
    (change.end + change.growth, end + change.growth)
  }
}
