// A few words from round the place where a phrase is cut, to show the writer how it's mended.
import ./blurb { Blurb }
import ./choosing
import ./mending
import ./phrase { Choice, Span }

const context_words = 3

pub fn excerpt(blurb: Blurb, span: Span, cut: Choice) -> Text {
  choices = blurb.phrases.map(phrase => if phrase.span == span { cut } else { Choice.keep })
  pieces = mending.mend(blurb, choosing.choose(blurb, choices))
  from = max(pieces.count(it => it.token.span.to <= span.from) - context_words, 0)
  to = min(pieces.count(it => it.token.span.from < span.to) + context_words, pieces.size)
  lead = if from > 0 { "… " } else { "" }
  tail = if to < pieces.size { " …" } else { "" }
  "{lead}{mending.text_of(pieces[from..to])}{tail}"
}
