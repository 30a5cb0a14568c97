// Divides a description's text into the stretches that are underlined alike.
import ./blurb { Blurb }
import ./phrase { Span }

// `phrase` is the innermost one that the text is in, and `depth` is how many it's in.
pub data Run { text: Text, phrase: Span?, depth: Int }

pub fn runs_of(blurb: Blurb) -> List<Run> {
  extents = blurb.phrases.map(phrase => (phrase.span, blurb.bytes_of(phrase.span)))
  edges = extents.flat_map(((_, (start, end))) => [start, end]) + [blurb.text.size]
  var runs = List<Run>(), from = 0
  for to in edges.sorted() {
    if to == from { continue }
    around = extents.filter(((_, (start, end))) => start <= from and to <= end)
    runs.push(Run { text: blurb.text[from..to], phrase: around.last()?.0, depth: around.size })
    from = to
  }

  runs
}
