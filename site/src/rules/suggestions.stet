// Guesses which phrases a description could do without, to give the writer a start.
import ./blurb { Blurb }
import ./english
import ./phrase { Importance, Phrase, Span }
import ./sentences
import ./words { Word }

// Returns the description with the new phrases marked. Those that it had are left alone.
pub fn with_suggestions(take blurb: Blurb) -> Blurb {
  for phrase in guesses(blurb.words) { _ = blurb.mark(phrase) }
  blurb
}

fn guesses(all_words: [Word]) -> List<Phrase> {
  if all_words.is_empty() { return [] }
  all_sentences = sentences.split(all_words)
  rated(all_sentences[1..], :useful)
    + rated(all_sentences.flat_map(sentence => asides(all_words, sentence)), :minor)
    + rated(parentheses(all_words) + fillers(all_words), :flourish)
}

fn rated(spans: [Span], importance: Importance) -> List<Phrase> {
  spans.map(span => Phrase { span, importance })
}

fn clauses(all_words: [Word], sentence: Span) -> List<Span> {
  var spans = List<Span>(), from = sentence.from
  for to in sentence.from + 1..=sentence.to {
    if to == sentence.to or all_words[to - 1].pause != :unbroken {
      spans.push(Span { from, to })
      from = to
    }
  }

  spans
}

fn asides(all_words: [Word], sentence: Span) -> List<Span> {
  clauses(all_words, sentence).filter(clause => {
    first = all_words[clause.from].letters
    after = all_words[clause.to - 1].pause
    if clause.from == sentence.from { return after == :comma and english.is_preposition(first) }
    before = all_words[clause.from - 1].pause
    is_apposition = first is "a" | "an" and after == :comma
    (before == :dash and after == :dash)
      or (before == :comma and (is_apposition or english.is_relative(first)))
  })
}

fn parentheses(all_words: [Word]) -> List<Span> {
  brackets = Set.of(all_words.flat_map(word => word.pairs.filter(pair => pair.opener == '(')))
  var spans = List<Span>()
  for pair in brackets {
    from = all_words.count(word => word.start < pair.opens_at)
    spans.push(Span { from, to: from + all_words.count(word => word.pairs.has(pair)) })
  }

  spans
}

fn fillers(all_words: [Word]) -> List<Span> {
  var spans = List<Span>()
  for place, word in all_words {
    if english.is_filler(word.letters) { spans.push(Span { from: place, to: place + 1 }) }
  }

  spans
}
