// A text goes on spelling out its words as more is added to it.
part of mending

proof fn one_more_is_spelled(
  text: [u8],
  pieces: [Piece],
  index: Int,
  ending: [u8],
  mends_articles: Bool,
) {
  require 0 <= index < pieces.size and mends_articles == mends_an_article(pieces)
  require spells_out(text, pieces[..index].map(it => it.token), mends_articles)

  spec piece = pieces[index]
  spec longer = text + piece.opening.marks + piece.letters() + ending
  claim spells_out(longer, pieces[..index + 1].map(it => it.token), mends_articles)

  (earlier, from) = (pieces[..index].map(it => it.token), text.size + piece.opening.marks.size)
  more_text_still_spells(text, piece.opening.marks, earlier, mends_articles)
  prove pieces[..index + 1].map(it => it.token)[..index] == earlier
  prove is_spelling(piece.letters(), piece.token.word.letters, mends_articles)
  prove longer[..from] == text + piece.opening.marks
  prove longer[from..from + piece.letters().size] == piece.letters()
}

proof fn more_text_still_spells(text: [u8], more: [u8], tokens: [Token], mends_articles: Bool) {
  require spells_out(text, tokens, mends_articles)
  claim spells_out(text + more, tokens, mends_articles)

  prove every to in 0..=text.size {
    every from in 0..=to {
      (text + more)[from..to] == text[from..to] and (text + more)[..from] == text[..from]
    }
  }
}
