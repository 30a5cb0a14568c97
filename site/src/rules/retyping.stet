// Keeps each phrase on its words while the text around it is edited.
import ./blurb { Blurb }
import ./matching { Matching }
import ./phrase { Phrase, Span }
import ./screen { Color }
import ./ties { Link, Ties }

// The bytes from `start` to `end` were replaced, and the text grew by `growth`.
data Edit { start: Int, end: Int, growth: Int }

fn Edit.new_end(self) -> Int { @end + @growth }

fn Edit.is_replacement(self) -> Bool { @start < @end and @start < @new_end() }

// The bytes of a phrase's own letters. While a space is missing, they're only part of a word.
// `origin` is the span that it had when the typing began. It `is_open` while its words are being
// typed over. It then has the spaces and marks that are typed too, and may have no words at all.
data Place { phrase: Phrase, origin: Span, start: Int, end: Int, is_open: Bool = false }

fn Place.takes(self, change: Edit) -> Bool { @is_open and @start <= change.start <= @end }

// Leaves out the spaces and marks at its ends. It's none if there's nothing else.
fn Place.closed(self, blurb: Blurb) -> Place? {
  span = try blurb.span_over(@start, @end)
  (start, end) = blurb.letters_of(span)
  Place {
    phrase: Phrase { ..copy @phrase, span },
    origin: @origin,
    start: max(@start, start),
    end: min(@end, end),
  }
}

// A description that's being typed in. It knows more than its words do, so that two words that are
// run together can be parted again, each with the phrases that it had.
pub type Typing {
  pub readonly blurb: Blurb,
  // The links that the last edit freed, as they were before it.
  pub readonly freed: List<Link> = [],
  // The phrase of each pin that the last edit lost, as it was before, if that edit was a paste.
  pub readonly unpinned: List<Span> = [],
  places: List<Place>,
  // These go by each phrase's origin, so one that has to wait comes back with its links and pins.
  first_ties: Ties,
  spans_by_origin: Map<Span, Span>,
}

pub fn Typing.new(take blurb: Blurb, ties: Ties = Ties()) -> Typing {
  places = blurb.phrases.map(phrase => {
    (start, end) = blurb.letters_of(phrase.span)
    Place { phrase, origin: phrase.span, start, end }
  })

  spans_by_origin = Map.of(blurb.phrases, phrase => (phrase.span, phrase.span))
  Typing { blurb, places, first_ties: ties, spans_by_origin }
}

pub fn Typing.ties(self) -> Ties { @first_ties.moved(origin => @spans_by_origin.get(origin)) }

// A phrase that's waiting mustn't bring back a pin for a screen that has gone meanwhile.
pub fn Typing.clear_pins(edit self, screen: Color) { @first_ties.clear_pins(screen) }

// What's typed from now on isn't part of any phrase that was being typed over.
pub fn Typing.interrupt(edit self) { @places = @places.filter_map(place => place.closed(@blurb)) }

// `caret` is where the typing ended. It tells which of two like words is the new one. `selection`
// has the bytes that were selected before, since the new text may begin or end as they did.
pub fn Typing.retype(
  edit self,
  text: Str,
  caret: Int,
  selection: (Int, Int) = (0, 0),
  is_pasted: Bool = false,
) {
  selected = edit_over(selection, @blurb.text, text, caret)
  var change = selected else find_edit(@blurb.text, text, caret)

  // A browser's extension can put in a whole new text, with nothing selected.
  if is_pasted and caret != change.new_end() {
    change = Edit { ..change, start: 0, end: @blurb.text.size }
  }

  var retyped = Blurb(text, mends_articles: @blurb.mends_articles)

  // A phone's keyboard pastes as if it were typing, but several words at once.
  is_copy =
    is_pasted or (retyped.span_over(change.start, change.new_end())?.word_count() else 0) > 1
  matching = if is_copy { match_copy(@blurb, retyped, change) } else { none }

  if is_pasted { @interrupt() }
  if change.is_replacement() and not @places.any(place => place.takes(change)) {
    // Whoever types over a selection goes by the words that they see.
    self = Typing(@blurb, @ties())
    if selected is not none and not is_copy { @open_round(change) }
  }

  var places = List<Place>(), spans_by_origin = Map<Span, Span>()
  for last in @places {
    var place = last.after(change, @blurb, retyped, matching) else continue
    if retyped.span_over(place.start, place.end) is some(span) {
      place.phrase.span = span

      // If joining two words has made their phrases clash, the later one waits until they're
      // parted.
      if retyped.mark(place.phrase) { spans_by_origin[place.origin] = span }
    }

    places.push(place)
  }

  // A paste may have put the sentences in another order.
  places.sort_by(place => place.phrase.span.from)

  lost = @first_ties.pins.filter(pin => is_copy and not spans_by_origin.has(pin.phrase))
  unpinned = lost.filter_map(pin => @spans_by_origin.get(pin.phrase))
  freed_so_far = @first_ties.freed(origin => not spans_by_origin.has(origin))
  freed = freed_so_far.moved(origin => @spans_by_origin.get(origin)).links
  self = Typing {
    blurb: retyped,
    freed,
    unpinned,
    places,
    first_ties: @first_ties,
    spans_by_origin,
  }
}

// Opens each phrase that has all of the words that are about to be typed over.
fn Typing.open_round(edit self, change: Edit) {
  typed_over = @blurb.span_over(change.start, change.end) else return
  for edit place in @places {
    if not place.phrase.span.contains(typed_over) { continue }
    place.start = min(place.start, change.start)
    place.is_open = true
  }
}

// Where the phrase is once the text has been edited. There's a `matching` if that was a paste.
fn Place.after(
  self,
  change: Edit,
  before: Blurb,
  after: Blurb,
  matching: read Matching?,
) -> Place? {
  if @takes(change) {
    return Place { ..copy self, end: max(@end, change.end) + change.growth }
  }

  place = try @closed(before)
  (start, end) = try if matching is some(found)
      and change.start < place.end
      and place.start < change.end {
    found.follow(place.phrase.span).map(span => after.letters_of(span))
  } else {
    follow(before, place, change)
  }

  // Letters that are typed onto its end are its own. Those ahead of it may be a new word's.
  moved = try Place { ..copy place, start, end }.closed(after)
  if change.start != place.end { return moved }
  Place { ..moved, end: min(change.new_end(), after.letters_of(moved.phrase.span).1) }
}

// Where the caret would be if someone had just typed the difference.
pub fn caret_after(before: Str, after: Str) -> Int {
  find_edit(before, after, after.size).new_end()
}

// Returns none unless just the selection was replaced, by what's now ahead of the caret.
fn edit_over(selection: (Int, Int), before: Str, after: Str, caret: Int) -> Edit? {
  (start, end) = selection
  change = Edit { start, end, growth: after.size - before.size }
  is_right = start < end <= before.size
    and start <= caret
    and caret == change.new_end()
    and after.bytes.starts_with(before.bytes[..start])
    and after.bytes.ends_with(before.bytes[end..])
  if is_right { change } else { none }
}

fn find_edit(before: Str, after: Str, caret: Int) -> Edit {
  growth = after.size - before.size
  start = before.common_prefix(after).first_bytes(max(caret - max(growth, 0), 0)).size
  unchanged_end = before[start..].common_suffix(after[start..])
  Edit { start, end: before.size - unchanged_end.size, growth }
}

// Compares the words that a paste has replaced with those that it brought.
fn match_copy(before: Blurb, after: Blurb, change: Edit) -> Matching {
  ahead = min(
    before.words.count(word => word.end <= change.start),
    after.words.count(word => word.end <= change.start),
  )
  behind = min(
    before.words.count(word => change.end <= word.start),
    after.words.count(word => change.new_end() <= word.start),
  )
  Matching(before, after.words, ahead, behind)
}

// Returns a phrase's bytes in the new text, or none if it has been typed over.
fn follow(blurb: Blurb, place: Place, change: Edit) -> (Int, Int)? {
  (span, start, end) = (place.phrase.span, place.start, place.end)
  if change.end <= start { return (start + change.growth, end + change.growth) }
  if end <= change.start { return (start, end) }
  if start <= change.start and change.end <= end { return (start, end + change.growth) }

  own_words = blurb.words[span.from..span.to]
  if own_words.all(word => change.start < word.end and word.start < change.end) { return none }
  if start < change.start { (start, change.start) } else { (change.new_end(), end + change.growth) }
}
