// A short way to write a marked description, for the samples and the tests.
//
// "[4 a retired detective|a detective]" is an optional phrase with four stars and one shorter
// wording. A phrase that begins "[4! " has to be said in one of its wordings.
import ./blurb { Blurb }
import ./phrase { Importance, Phrase, Span }

// A phrase whose place is still counted in bytes.
data Draft {
  start: Int,
  end: Int = 0,
  importance: Importance,
  is_optional: Bool,
  wordings: List<Text> = [],
}

// Panics if the notation is wrong, since only the source code has any.
pub fn parse(notation: Str) -> Blurb {
  (text, drafts) = separate(notation)
  var blurb = Blurb(text)
  for Draft { start, end, importance, is_optional, wordings } in drafts {
    span = blurb.span_over(start, end) else panic("a phrase has words")
    if not blurb.mark(Phrase { span, is_optional, wordings, importance }) {
      panic("a phrase is marked once")
    }
  }

  blurb
}

fn separate(notation: Str) -> (Text, List<Draft>) {
  var text = "", open = List<Draft>(), closed = List<Draft>()
  for index, part in notation.split('[').list() {
    var rest = part
    if index > 0 {
      (head, some(body)) = part.cut(' ') else panic("a phrase begins with its stars")
      importance = Importance.all[head[0] - '1']
      open.push(Draft { start: text.size, importance, is_optional: not head.has('!') })
      rest = body
    }

    while rest.cut(']') is (inside, some(outside)) {
      versions = inside.split('|').list()
      text.add(versions[0])
      draft = open.pop() else panic("a phrase is opened before it's closed")
      closed.push(Draft { ..draft, end: text.size, wordings: versions[1..].map(it => "{it}") })
      rest = outside
    }

    text.add(rest)
  }

  (text, closed)
}
