// Puts the rules together: from a marked description and a box, to the version that the box shows.
import ./blurb { Blurb }
import ./choosing { Token }
import ./graph { Decision, Edge, Graph }
import ./mending { Piece }
import ./phrase { Choice }
import ./search { Step }
import ./wrapping { Extent, Line, Room }

// The width of each text in one typeface, in thousandths of the type's size.
pub type Widths = Map<Text, u32>

// `choices` has one for each of the description's phrases.
pub data Version { choices: List<Choice>, pieces: List<Piece>, lines: List<Line>, points: Int }

pub fn Version.text(self) -> Text { mending.text_of(@pieces) }

spec fn Version.tokens(self) -> [Token] { @pieces.map(piece => piece.token) }

// A description whose versions have all been measured, and can be fitted to any box.
pub type Galley {
  pub readonly blurb: Blurb,
  widths: Widths,
  steps: List<Step>,
  decisions: List<Decision?>,
  goal: Size,
}

// `measure` is given every text that some version might show, and returns their widths in order.
pub fn Galley.new(blurb: Blurb, measure: fn([Text]) -> List<u32>) -> Galley {
  Graph { edges, goal, .. } = Graph(blurb)
  var widths = Widths()
  widths[" "] = 0
  for edge in edges {
    for piece in edge.pieces { widths[piece.text()] = 0 }
  }

  texts = widths.keys()
  for index, width in measure(texts) { widths[texts[index]] = width }
  steps = edges.map(edge => step_for(blurb, widths, edge))
  Galley { blurb, widths, steps, decisions: edges.map(edge => edge.decision), goal }
}

fn step_for(blurb: Blurb, widths: Widths, edge: Edge) -> Step {
  points = edge.decision.map(it => blurb.points(blurb.phrases[it.phrase], it.choice)) else 0
  Step { from: edge.from, to: edge.to, words: extents(widths, edge.pieces), points: u8(points) }
}

fn extents(widths: Widths, pieces: [Piece]) -> List<Extent> {
  pieces.map(piece => Extent {
    width: width_of(widths, piece.text()),
    space: if piece.closing.is_spaced { width_of(widths, " ") } else { 0 },
  })
}

fn width_of(widths: Widths, text: Str) -> u32 {
  widths.get(text) else panic("the graph has every piece that a version can show")
}

// Returns the most valuable version that fits, or none if even the required text doesn't.
pub fn Galley.fit(self, room: Room) -> Version? {
  claim if result is some(version) { choosing.has_required_words(@blurb, version.tokens()) }
  claim if result is some(version) { choosing.is_in_order(version.tokens()) }
  claim if result is some(version) {
    choosing.honors_drops(@blurb, version.choices, version.tokens())
  }

  // With the switch off no article is mended, so `Piece.letters` shows every word as it was typed.
  claim if result is some(version) and not @blurb.mends_articles {
    every piece in version.pieces { piece.closing.takes_an is none }
  }

  claim if result is some(version) {
    wrapping.is_layout(room, extents(@widths, version.pieces), version.lines)
  }

  route = try search.best_route(room, @steps, @goal)

  // A route never comes to the phrases inside one that it drops or shortens.
  var choices = List.filled(@blurb.phrases.size, Choice.drop)
  for index in route {
    if @decisions[index] is some(decision) { choices[decision.phrase] = decision.choice }
  }

  pieces = mending.mend(@blurb, choosing.choose(@blurb, choices))
  lines = room.wrap(extents(@widths, pieces)) else panic("the search found that these words fit")
  Version { choices, pieces, lines, points: route.sum(index => Int(@steps[index].points)) }
}

// Whether any version fits. With nothing to earn, the search only follows the shortest one.
pub fn Galley.can_fit(self, room: Room) -> Bool {
  search.best_route(room, @steps.map(step => Step { ..step, points: 0 }), @goal) is not none
}
