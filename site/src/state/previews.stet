// What each screen shows of the open program.
import ../rules/blurb { Blurb }
import ../rules/fitting { Galley }
import ../rules/outcome { Outcome }
import ../rules/phrase { Choice, Span }
import ../rules/screen { Color, Screen }
import ../rules/ties { Terms }
import ./desk
import ./ruler { Ruler }

// `spans` says which phrase each of a version's choices is for.
pub data Preview { screen: Screen, terms: Terms, outcome: Outcome, spans: List<Span> }

pub var galley = measure(desk.blurb)

// These change along with the galley, so that they're always about its phrases.
pub var ties = copy desk.ties

// The screens whose edges are being dragged. Their sizes aren't part of the work until they're let
// go, so a drag that's canceled leaves no trace.
var dragged = Map<Color, Screen>()

live screens =
  desk.screens.map(screen => screen.with_box_of(@dragged.get(screen.color) else screen))

pub live all = @screens.map(screen => {
  terms = @ties.terms_for(screen.color)
  spans = @galley.blurb.phrases.map(phrase => phrase.span)
  Preview { screen, terms, outcome: Outcome(@galley, screen, terms), spans }
})

// A live value can't use a port, so this keeps the measurements up to date.
task remeasure {
  restart on desk.blurb, desk.ties, desk.typeface

  @galley = measure(desk.blurb)
  @ties = desk.ties
}

pub fn drag_to(screen: Screen) { @dragged[screen.color] = screen }

// Returns the screen as it was last shown, if it has been dragged.
pub fn end_drag(color: Color) -> Screen? { @dragged.swap_remove(color) }

pub fn measure(blurb: Blurb) -> Galley {
  typeface = desk.typeface
  Galley(blurb, texts => Ruler.measure(texts, typeface))
}

pub table Fate | label: Str {
  kept         | "Kept"
  shortened    | "Shortened"
  dropped      | "Dropped"
  unfit        | "No version fits"
}

pub fn Preview.choice_for(self, span: Span) -> Choice? {
  index = try @spans.find(span)
  (try @outcome.version()).choices[index]
}

pub fn Preview.fate_of(self, span: Span) -> Fate {
  match @choice_for(span) {
    some(:keep) => :kept
    some(:shorten(_)) => :shortened
    some(:drop) => :dropped
    none => :unfit
  }
}
