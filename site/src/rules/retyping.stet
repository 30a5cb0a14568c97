// Keeps each phrase on its words while the text around it is edited.
import ./blurb { Blurb }
import ./edits { Edit, Input }
import ./matching { Matching }
import ./phrase { Phrase, Span }
import ./screen { Color }
import ./ties { Link, Ties }

// The bytes of a phrase's own letters. While a space is missing, they're only part of a word.
// `origin` is the span that it had when the typing began. It `is_open` while its words are being
// typed over. It then has the spaces and marks that are typed too, and may have no words at all.
data Place { phrase: Phrase, origin: Span, start: Int, end: Int, is_open: Bool = false }

fn Place.takes(self, change: Edit) -> Bool { @is_open and @start <= change.start <= @end }

// Leaves out the spaces and marks at its ends. It's none if there's nothing else.
fn Place.closed(self, blurb: Blurb) -> Place? {
  span = try blurb.span_over(@start, @end)
  (start, end) = blurb.letters_of(span)
  Place {
    phrase: Phrase { ..copy @phrase, span },
    origin: @origin,
    start: max(@start, start),
    end: min(@end, end),
  }
}

// A description that's being typed in. It knows more than its words do, so that two words that are
// run together can be parted again, each with the phrases that it had.
pub type Typing {
  pub readonly blurb: Blurb,
  places: List<Place>,
  // These go by each phrase's origin, so one that has to wait comes back with its links and pins.
  first_ties: Ties,
  spans_by_origin: Map<Span, Span>,
}

pub fn Typing.new(take blurb: Blurb, ties: Ties = Ties()) -> Typing {
  places = blurb.phrases.map(phrase => {
    (start, end) = blurb.letters_of(phrase.span)
    Place { phrase, origin: phrase.span, start, end }
  })

  spans_by_origin = Map.of(blurb.phrases, phrase => (phrase.span, phrase.span))
  Typing { blurb, places, first_ties: ties, spans_by_origin }
}

pub fn Typing.ties(self) -> Ties { @first_ties.moved(origin => @spans_by_origin.get(origin)) }

// A phrase that's waiting mustn't bring back a pin for a screen that has gone meanwhile.
pub fn Typing.clear_pins(edit self, screen: Color) { @first_ties.clear_pins(screen) }

// What's typed from now on isn't part of any phrase that was being typed over.
pub fn Typing.interrupt(edit self) { @places = @places.filter_map(place => place.closed(@blurb)) }

// What the writer is told about an edit. The phrases are numbered as they were before it.
pub data Losses {
  // The links whose needed phrase has gone.
  freed: List<Link>,
  // The phrase of each pin that has gone. Only a paste announces those.
  unpinned: List<Span>,
}

pub fn Typing.retype(edit self, input: Input) -> ignorable Losses {
  retyped = Blurb(input.text, mends_articles: @blurb.mends_articles)
  change = Edit(@blurb, retyped, input)
  @prepare_for(change)
  next = @after(change, retyped)
  losses = @losses_to(next, change)
  self = next
  losses
}

// Decides which phrases are open to what the edit brings.
fn Typing.prepare_for(edit self, change: Edit) {
  if change.kind == :paste { @interrupt() }
  if not change.is_replacement() or @places.any(place => place.takes(change)) { return }

  // Whoever types over a selection goes by the words that they see.
  self = Typing(@blurb, @ties())
  if change.kind == :key_over_selection { @open_round(change) }
}

// Opens each phrase that has all of the words that are about to be typed over.
fn Typing.open_round(edit self, change: Edit) {
  typed_over = @blurb.span_over(change.start, change.end) else return
  for edit place in @places {
    if not place.phrase.span.contains(typed_over) { continue }
    place.start = min(place.start, change.start)
    place.is_open = true
  }
}

// Marks the phrases on the edited text, which has none yet.
fn Typing.after(self, change: Edit, take retyped: Blurb) -> Typing {
  matching = if change.is_copy() { match_copy(@blurb, retyped, change) } else { none }
  var places = List<Place>(), spans_by_origin = Map<Span, Span>()
  for last in @places {
    var place = last.after(change, @blurb, retyped, matching) else continue
    if retyped.span_over(place.start, place.end) is some(span) {
      place.phrase.span = span

      // If joining two words has made their phrases clash, the later one waits until they're
      // parted.
      if retyped.mark(place.phrase) { spans_by_origin[place.origin] = span }
    }

    places.push(place)
  }

  // A paste may have put the sentences in another order.
  places.sort_by(place => place.phrase.span.from)
  Typing { blurb: retyped, places, first_ties: @first_ties, spans_by_origin }
}

// A phrase that was already waiting has no span here, so nothing about it is told twice.
fn Typing.losses_to(self, next: Typing, change: Edit) -> Losses {
  freed = @first_ties.freed(origin => not next.spans_by_origin.has(origin))
  lost =
    @first_ties.pins.filter(pin => change.is_copy() and not next.spans_by_origin.has(pin.phrase))
  Losses {
    freed: freed.moved(origin => @spans_by_origin.get(origin)).links,
    unpinned: lost.filter_map(pin => @spans_by_origin.get(pin.phrase)),
  }
}

// Where the phrase is once the text has been edited. There's a `matching` if the edit is a copy.
fn Place.after(
  self,
  change: Edit,
  before: Blurb,
  after: Blurb,
  matching: read Matching?,
) -> Place? {
  if @takes(change) {
    return Place { ..copy self, end: max(@end, change.end) + change.growth }
  }

  place = try @closed(before)
  (start, end) = try if matching is some(found)
      and change.start < place.end
      and place.start < change.end {
    found.follow(place.phrase.span).map(span => after.letters_of(span))
  } else {
    follow(before, place, change)
  }

  // Letters that are typed onto its end are its own. Those ahead of it may be a new word's.
  moved = try Place { ..copy place, start, end }.closed(after)
  if change.start != place.end { return moved }
  Place { ..moved, end: min(change.new_end(), after.letters_of(moved.phrase.span).1) }
}

// Compares the words that a paste has replaced with those that it brought.
fn match_copy(before: Blurb, after: Blurb, change: Edit) -> Matching {
  ahead = min(
    before.words.count(word => word.end <= change.start),
    after.words.count(word => word.end <= change.start),
  )
  behind = min(
    before.words.count(word => change.end <= word.start),
    after.words.count(word => change.new_end() <= word.start),
  )
  Matching(before, after.words, ahead, behind)
}

// Returns a phrase's bytes in the new text, or none if it has been typed over.
fn follow(blurb: Blurb, place: Place, change: Edit) -> (Int, Int)? {
  (span, start, end) = (place.phrase.span, place.start, place.end)
  if change.end <= start { return (start + change.growth, end + change.growth) }
  if end <= change.start { return (start, end) }
  if start <= change.start and change.end <= end { return (start, end + change.growth) }

  own_words = blurb.words[span.from..span.to]
  if own_words.all(word => change.start < word.end and word.start < change.end) { return none }
  if start < change.start { (start, change.start) } else { (change.new_end(), end + change.growth) }
}
