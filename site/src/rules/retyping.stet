// Keeps each phrase on its words while the text around it is edited.
import diff
import ./blurb { Blurb }
import ./phrase { Phrase, Span }
import ./screen { Color }
import ./ties { Link, Ties }

// The bytes from `start` to `end` were replaced, and the text grew by `growth`.
data Edit { start: Int, end: Int, growth: Int }

fn Edit.new_end(self) -> Int { @end + @growth }

fn Edit.is_replacement(self) -> Bool { @start < @end and @start < @new_end() }

// The bytes of a phrase's own letters. While a space is missing, they're only part of a word.
// `origin` is the span that it had when the typing began.
data Place { phrase: Phrase, origin: Span, start: Int, end: Int }

// A description that's being typed in. It knows more than its words do, so that two words that are
// run together can be parted again, each with the phrases that it had.
pub type Typing {
  pub readonly blurb: Blurb,
  // The links that the last edit freed, as they were before it.
  pub readonly freed: List<Link> = [],
  places: List<Place>,
  // These go by each phrase's origin, so one that has to wait comes back with its links and pins.
  first_ties: Ties,
  spans_by_origin: Map<Span, Span>,
}

pub fn Typing.new(take blurb: Blurb, ties: Ties = Ties()) -> Typing {
  places = blurb.phrases.map(phrase => Place {
    phrase,
    origin: phrase.span,
    start: blurb.words[phrase.span.from].start,
    end: blurb.words[phrase.span.to - 1].end,
  })

  spans_by_origin = Map.of(blurb.phrases, phrase => (phrase.span, phrase.span))
  Typing { blurb, places, first_ties: ties, spans_by_origin }
}

pub fn Typing.ties(self) -> Ties { @first_ties.moved(origin => @spans_by_origin.get(origin)) }

// A phrase that's waiting mustn't bring back a pin for a screen that has gone meanwhile.
pub fn Typing.clear_pins(edit self, screen: Color) { @first_ties.clear_pins(screen) }

// `caret` is where the typing ended. It tells which of two like words is the new one.
pub fn Typing.retype(edit self, text: Str, caret: Int) {
  change = find_edit(@blurb.text, text, caret)
  edits = parts_of(change, @blurb.text, text)

  // Whoever types over a selection goes by the words that they see.
  if change.is_replacement() { self = Typing(@blurb, @ties()) }

  var retyped = Blurb(text, mends_articles: @blurb.mends_articles), places = List<Place>()
  var spans_by_origin = Map<Span, Span>()
  for place in @places {
    (start, end) = follow_all(@blurb, place, edits) else continue
    span = retyped.span_over(start, end) else continue
    phrase = Phrase { ..copy place.phrase, span }

    // Letters that are typed onto its end are its own. Those ahead of it may be a new word's.
    reach = if change.start == place.end { change.new_end() } else { end }
    places.push(Place {
      phrase,
      origin: place.origin,
      start: max(start, retyped.words[span.from].start),
      end: min(reach, retyped.words[span.to - 1].end),
    })

    // If joining two words has made their phrases clash, the later one waits until they're parted.
    if retyped.mark(phrase) { spans_by_origin[place.origin] = span }
  }

  freed_so_far = @first_ties.freed(origin => not spans_by_origin.has(origin))
  freed = freed_so_far.moved(origin => @spans_by_origin.get(origin)).links
  self = Typing { blurb: retyped, freed, places, first_ties: @first_ties, spans_by_origin }
}

// Where the caret would be if someone had just typed the difference.
pub fn caret_after(before: Str, after: Str) -> Int {
  find_edit(before, after, after.size).new_end()
}

fn find_edit(before: Str, after: Str, caret: Int) -> Edit {
  growth = after.size - before.size
  start = before.common_prefix(after).first_bytes(max(caret - max(growth, 0), 0)).size
  unchanged_end = before[start..].common_suffix(after[start..])
  Edit { start, end: before.size - unchanged_end.size, growth }
}

// A corrected copy that's pasted in is several edits, with what it left alone between them. If half
// is rewritten, and not just a word here and there, it's a new text that happens to share some.
fn parts_of(change: Edit, before: Str, after: Str) -> List<Edit> {
  if not change.is_replacement() { return [change] }
  replaced = before[change.start..change.end]
  var parts = List<Edit>(), at = change.start
  for segment in diff.words(replaced, after[change.start..change.new_end()]) {
    size = segment.text.size
    if segment.kind == :same {
      at += size
      continue
    }

    if parts.last()?.end != at { parts.push(Edit { start: at, end: at, growth: 0 }) }
    edit part = parts[parts.size - 1]
    if segment.kind == :removed { at += size }
    part.end = at
    part.growth += if segment.kind == :removed { -size } else { size }
  }

  rewritten = parts.filter(part => before[part.start..part.end].has(' '))
  if 2 * rewritten.sum(part => part.end - part.start) < replaced.size { parts } else { [change] }
}

// Going from the last edit to the first, none moves those that are still to come.
fn follow_all(blurb: Blurb, place: Place, edits: [Edit]) -> (Int, Int)? {
  var bytes = (place.start, place.end)
  for change in reverse edits { bytes = try follow(blurb, place.phrase.span, bytes, change) }
  bytes
}

// Returns a phrase's bytes in the new text, or none if it has been typed over.
fn follow(blurb: Blurb, span: Span, bytes: (Int, Int), change: Edit) -> (Int, Int)? {
  (start, end) = bytes
  if change.end <= start { return (start + change.growth, end + change.growth) }
  if end <= change.start { return (start, end) }
  if start <= change.start and change.end <= end { return (start, end + change.growth) }

  own_words = blurb.words[span.from..span.to]
  if own_words.all(word => change.start < word.end and word.start < change.end) { return none }
  if start < change.start { (start, change.start) } else { (change.new_end(), end + change.growth) }
}
