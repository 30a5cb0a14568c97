// What each screen shows of the open program.
import ../rules/blurb { Blurb }
import ../rules/fitting { Galley, Version }
import ../rules/phrase { Choice, Span }
import ../rules/screen { Color, Screen }
import ../rules/ties { Terms }
import ./desk
import ./ruler { Ruler }

// `version` is none if the screen's box can't hold one that obeys `terms`, and `has_conflict` says
// that no box could. `is_over_limit` says that this one could, but for its limit. `spans` says
// which phrase each of its choices is for.
pub data Preview {
  screen: Screen,
  terms: Terms,
  version: Version?,
  has_conflict: Bool,
  is_over_limit: Bool,
  spans: List<Span>,
}

pub var galley = measure(desk.blurb)

// These change along with the galley, so that they're always about its phrases.
pub var ties = copy desk.ties

// The screens whose edges are being dragged. Their sizes aren't part of the work until they're let
// go, so a drag that's canceled leaves no trace.
var dragged = Map<Color, Screen>()

live screens =
  desk.screens.map(screen => screen.with_box_of(@dragged.get(screen.color) else screen))

pub live all = @screens.map(screen => {
  terms = @ties.terms_for(screen.color)
  version = @galley.fit(screen.room(), terms)
  is_over_limit = version is none
    and screen.limit is not none
    and @galley.can_fit(Screen { ..screen, limit: none }.room(), terms)
  has_conflict = version is none and @galley.has_conflict(terms)
  spans = @galley.blurb.phrases.map(phrase => phrase.span)
  Preview { screen, terms, version, has_conflict, is_over_limit, spans }
})

// A live value can't use a port, so this keeps the measurements up to date.
task remeasure {
  restart on desk.blurb, desk.ties, desk.typeface

  @galley = measure(desk.blurb)
  @ties = desk.ties
}

pub fn drag_to(screen: Screen) { @dragged[screen.color] = screen }

// Returns the screen as it was last shown, if it has been dragged.
pub fn end_drag(color: Color) -> Screen? { @dragged.swap_remove(color) }

pub fn measure(blurb: Blurb) -> Galley {
  typeface = desk.typeface
  Galley(blurb, texts => Ruler.measure(texts, typeface))
}

pub table Fate | label: Str {
  kept         | "Kept"
  shortened    | "Shortened"
  dropped      | "Dropped"
  unfit        | "No version fits"
}

pub fn Preview.choice_for(self, span: Span) -> Choice? {
  index = try @spans.find(span)
  (try @version).choices[index]
}

pub fn Preview.fate_of(self, span: Span) -> Fate {
  match @choice_for(span) {
    some(:keep) => :kept
    some(:shorten(_)) => :shortened
    some(:drop) => :dropped
    none => :unfit
  }
}
