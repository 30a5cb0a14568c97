// Divides a line of a version round the phrase that's being worked on.
import ./mending { Piece, text_of }
import ./phrase { Span }

pub data Stretches { before: Text, inside: Text = "", after: Text = "" }

pub fn stretches_of(line: [Piece], phrase: Span?) -> Stretches {
  // What's drawn is spelled just as what's copied is.
  claim result.before + result.inside + result.after == text_of(line)

  text = text_of(line)
  span = phrase else return Stretches { before: text }
  to = line.count(piece => piece.token.span.from < span.to)
  from = to - line[..to].count(piece => span.contains(piece.token.span))
  end = text_of(line[..to]).size
  start = end - text_of(line[from..to]).size
  Stretches { before: text[..start], inside: text[start..end], after: text[end..] }
}
