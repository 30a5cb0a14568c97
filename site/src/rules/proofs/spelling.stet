// What it is for a text to spell out its words, and why it still does as more is added.
part of mending

// A word is shown as it was typed, or with a capital, or as the other article if that's allowed.
spec fn is_spelling(shown: [u8], typed: Str, mends_articles: Bool) -> Bool {
  opaque
  initial = typed.first_chars(1)
  shown == typed
    or shown == unicode.upper(initial) + typed[initial.size..]
    or (mends_articles and is_a_or_an(typed) and is_a_or_an(shown))
}

spec fn is_a_or_an(word: [u8]) -> Bool {
  word == "a" or word == "an" or word == "A" or word == "An"
}

// The text has each token's word, whole, and after the one before it.
pub spec fn spells_out(text: [u8], tokens: [Token], mends_articles: Bool) -> Bool {
  decreases tokens.size

  last = tokens.last() else return true
  any to in 0..=text.size {
    any from in 0..=to {
      is_spelling(text[from..to], last.word.letters, mends_articles)
        and spells_out(text[..from], tokens[..tokens.size - 1], mends_articles)
    }
  }
}

pub spec fn mends_an_article(pieces: [Piece]) -> Bool {
  any piece in pieces { piece.closing.takes_an is not none }
}

spec fn run_together(pieces: [Piece]) -> [u8] {
  last = pieces.last() else return []
  run_together(pieces[..pieces.size - 1])
    + last.text()
    + if last.closing.is_spaced { " " } else { "" }
}

proof fn one_more_is_spelled(
  text: [u8],
  pieces: [Piece],
  index: Int,
  ending: [u8],
  mends_articles: Bool,
) {
  require 0 <= index < pieces.size and mends_articles == mends_an_article(pieces)
  require spells_out(text, pieces[..index].map(it => it.token), mends_articles)

  spec piece = pieces[index]
  spec longer = text + piece.opening.marks + piece.letters() + ending
  claim spells_out(longer, pieces[..index + 1].map(it => it.token), mends_articles)

  (earlier, from) = (pieces[..index].map(it => it.token), text.size + piece.opening.marks.size)
  more_text_still_spells(text, piece.opening.marks, earlier, mends_articles)
  prove longer[from..from + piece.letters().size] == piece.letters()
}

proof fn more_text_still_spells(text: [u8], more: [u8], tokens: [Token], mends_articles: Bool) {
  require spells_out(text, tokens, mends_articles)
  claim spells_out(text + more, tokens, mends_articles)
}

// How many code points `text_of` gives for these pieces.
pub spec fn characters_in(pieces: [Piece]) -> Int {
  last = pieces.last() else return 0
  pieces[..pieces.size - 1].sum(it => it.counts().0 + it.counts().1) + last.counts().0
}

pub spec fn Piece.counts(self) -> (Int, Int) {
  opaque

  claim result.0 >= 0 and result.1 >= 0

  if @characters() returns _ { @characters() } else { (0, 0) }
}
