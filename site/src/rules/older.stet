// Brings up to date a program that was saved in format 1, when "¿", "¡" and most kinds of
// space were letters.
import ./blurb { Blurb }
import ./phrase { Phrase, Span }
import ./words
import ./workspace { Program }

// Puts each phrase on the words that have its letters, along with its links and pins.
pub fn renumbered(program: Program) -> Program {
  masked = as_it_was_split(program.text)
  if masked == program.text { return program }

  before = Blurb(masked, program.phrases)
  var after = Blurb(program.text), new_spans = Map<Span, Span>()
  for phrase in before.phrases {
    (start, end) = before.letters_of(phrase.span)
    span = after.span_over(start, end) else continue
    if after.mark(Phrase { ..copy phrase, span }) { new_spans[phrase.span] = span }
  }

  Program { ..program, phrases: after.phrases, ties: program.ties.moved(it => new_spans.get(it)) }
}

// Whatever used to count as a letter becomes a sign that still does, and fills the same bytes.
fn as_it_was_split(text: Str) -> Text {
  var masked = ""
  for char in text.chars {
    was_space = char is ' ' | '\t' | '\n' | '\r' | '\u{2009}' | '\u{3000}'
    if (words.is_space(char) and not was_space) or char is '¿' | '¡' {
      masked.add("#".repeat(char.utf8_size()))
    } else {
      masked.push_char(char)
    }
  }

  masked
}
