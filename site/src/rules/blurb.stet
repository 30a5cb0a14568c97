// A description, with the phrases that its writer has marked.
import ./phrase { Choice, Phrase, Span }
import ./words { Word }

pub type Blurb {
  pub readonly text: Text,
  pub readonly words: List<Word>,
  pub readonly phrases: List<Phrase>,
  // Whether "a" may become "an", and "an" become "a".
  pub readonly mends_articles: Bool,
}
  claim words.is_split(@text, @words)
  claim every phrase in @phrases { phrase.span.to <= @words.size }
  // Two phrases share words only if one is nested in the other.
  claim every later in 0..@phrases.size {
    every earlier in 0..later {
      are_nested_or_apart(@phrases[earlier].span, @phrases[later].span)
    }
  }
  // They're in reading order, with a phrase ahead of those inside it.
  claim every later in 0..@phrases.size {
    every earlier in 0..later { is_ahead(@phrases[earlier].span, @phrases[later].span) }
  }

spec fn is_ahead(a: Span, b: Span) -> Bool { a.surrounds(b) or a.to <= b.from }

spec fn are_nested_or_apart(a: Span, b: Span) -> Bool {
  a.surrounds(b) or b.surrounds(a) or a.to <= b.from or b.to <= a.from
}

// Leaves out any phrase that `mark` refuses.
pub fn Blurb.new(text: Str, phrases: [Phrase] = [], mends_articles: Bool = true) -> Blurb {
  claim result.text == text and result.mends_articles == mends_articles

  // No phrase is made up, and none is left out that could have been marked.
  claim every phrase in result.phrases { phrases.has(phrase) }
  claim every phrase in phrases {
    result.phrases.has(phrase) or not result.can_mark(phrase.span)
  }

  var blurb = Blurb { text, words: words.split(text), phrases: [], mends_articles }
  for phrase in phrases { _ = blurb.mark(phrase) }
  blurb
}

pub fn Blurb.can_mark(self, span: Span) -> Bool {
  span.to <= @words.size
    and @phrases.all(other => other.span != span and not other.span.crosses(span))
}

// Returns false if the phrase is there already, crosses another, or runs past the last word.
pub fn Blurb.mark(edit self, phrase: Phrase) -> Bool {
  claim result == (old self).can_mark(phrase.span)
  claim if result { @phrases.has(phrase) } else { identical(self, old self) }
  claim every other: Phrase {
    other == phrase or @phrases.has(other) == (old @phrases).has(other)
  }

  span = phrase.span
  if not @can_mark(span) { return false }
  next = @phrases.find_where(other => span.from < other.span.from or span.contains(other.span))
  @phrases.insert(next else @phrases.size, phrase)
  true
}

// The phrases inside it stay marked.
pub fn Blurb.unmark(edit self, span: Span) {
  claim every phrase: Phrase {
    @phrases.has(phrase) == ((old @phrases).has(phrase) and phrase.span != span)
  }

  if @phrases.find_where(it => it.span == span) is some(index) { _ = @phrases.remove(index) }
}

// Replaces the phrase that has the same words.
pub fn Blurb.revise(edit self, phrase: Phrase) {
  claim @phrases == (old @phrases).map(it => if it.span == phrase.span { phrase } else { it })

  if @phrases.find_where(it => it.span == phrase.span) is some(index) { @phrases[index] = phrase }
}

pub fn Blurb.phrase_at(self, span: Span) -> Phrase? { @phrases.first_where(it => it.span == span) }

// The bytes from a span's first letter to its last.
pub fn Blurb.letters_of(self, span: Span) -> (Int, Int) {
  (@words[span.from].start, @words[span.to - 1].end)
}

// The bytes of a span's words, without the punctuation round them. A bracket, a quotation mark, a
// "¿" or a "¡" is included if its partner is among the words.
pub fn Blurb.bytes_of(self, span: Span) -> (Int, Int) {
  (first, last) = (@words[span.from], @words[span.to - 1])
  previous_end = @words.get(span.from - 1)?.end else 0
  next_start = @words.get(span.to)?.start else @text.size
  opened = (first.pairs + first.questions)
    .filter(it => previous_end <= it.opens_at < first.start and it.closes_at < last.start)
    .min_by(it => it.opens_at)
  closed = last.pairs.first_where(it => first.start < it.opens_at and it.closes_at < next_start)
  (
    opened?.opens_at else first.start,
    closed.map(it => it.closes_at + it.closer().size) else last.end,
  )
}

pub fn Blurb.quote(self, span: Span) -> Text {
  (start, end) = @bytes_of(span)
  @text[start..end]
}

// A phrase's words in quotation marks, and which one it is if others have the same words.
pub fn Blurb.name_of(self, span: Span) -> Text {
  quote = @quote(span)
  alike = @phrases.map(phrase => phrase.span).filter(other => @quote(other) == quote)
  if alike.size <= 1 { return "“{quote}”" }
  "“{quote}” ({alike.count(other => other.from <= span.from)} of {alike.size})"
}

// A shorter wording earns half of its phrase's points, and a share of the rest by its length.
pub fn Blurb.points(self, phrase: Phrase, choice: Choice) -> Int {
  spec worth = 5 << phrase.importance.stars
  claim match choice {
    :keep => result == worth
    :shorten(_) => worth / 2 <= result < worth
    :drop => result == 0
  }

  full = Int(phrase.importance.points)
  match choice {
    :keep => full
    :shorten(index) => {
      length = words.trimmed(phrase.wordings[index]).char_count()
      min(full / 2 + full / 2 * length / @quote(phrase.span).char_count(), full - 1)
    }
    :drop => 0
  }
}

pub fn Blurb.full_points(self) -> Int { @phrases.sum(phrase => Int(phrase.importance.points)) }

// The whole words that some bytes of the text touch.
pub fn Blurb.span_over(self, start: Int, end: Int) -> Span? {
  from = @words.count(word => word.end <= start)
  to = @words.count(word => word.start < end)
  if start < end and from < to { Span { from, to } } else { none }
}
