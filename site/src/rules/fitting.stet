// Puts the rules together: from a marked description and a box, to the version that the box shows.
import ./blurb { Blurb }
import ./branching { Clash, Found }
import ./choosing { Token }
import ./combinations { is_combination, obeys, reads_as, worth }
import ./graph { Decision, Edge, Graph, Junction }
import ./mending { Piece }
import ./phrase { Choice, Span }
import ./search { AnyRoute, Step }
import ./ties { Setting, Terms }
import ./wrapping { Cursor, Extent, Line, Room, flowed }

part proofs/obeying
part proofs/routes

// The width of each text in one typeface, in thousandths of the type's size.
pub type Widths = Map<Text, u32>

// `choices` has one for each of the description's phrases.
pub data Version { choices: List<Choice>, pieces: List<Piece>, lines: List<Line>, points: Int }

pub fn Version.text(self) -> Text {
  claim mending.spells_out(result, @tokens(), mending.mends_an_article(@pieces))
  claim result.char_count() == mending.characters_in(@pieces)

  mending.text_of(@pieces)
}

spec fn Version.tokens(self) -> [Token] { @pieces.map(piece => piece.token) }

// A description whose versions have all been measured, and can be fitted to any box.
pub type Galley {
  pub readonly blurb: Blurb,
  widths: Widths,
  steps: List<Step>,
  decisions: List<Decision?>,
  // How many of the phrases have been settled after each step.
  settled: List<Size>,
  goal: Size,
  graph: ProofOnly<Graph>,
}
  claim @graph.lays_out(@blurb) and @goal == @graph.goal
  claim @decisions == @graph.edges.map(edge => edge.decision)
  claim @settled.size == @graph.edges.size
    and every index, edge in @graph.edges { @settled[index] == edge.end.decided(@blurb) }
  claim @steps.size == @graph.edges.size
    and every index, edge in @graph.edges { is_step_for(@blurb, @widths, edge, @steps[index]) }

// Any combination of choices that the writer allows and that obeys the terms, as it's mended, with
// its points, within any limit, and broken into lines in any way that fits.
pub spec fn Galley.can_show(self, room: Room, terms: Terms, version: Version) -> Bool {
  opaque
  is_combination(@blurb, version.choices)
    and obeys(@blurb, version.choices, terms)
    and reads_as(@blurb, version.choices, version.pieces)
    and version.points == worth(@blurb, version.choices, version.choices.size)
    and room.allows(mending.characters_in(version.pieces))
    and wrapping.is_layout(room, measured(@widths, version.pieces), version.lines)
}

pub spec fn Galley.can_show_any(self, room: Room, terms: Terms) -> Bool {
  opaque
  any version: Version { @can_show(room, terms, version) }
}

// A phrase has just this span, and some of its words or of a wording inside it are in the version.
spec fn Galley.has_words_of(self, version: Version, span: Span) -> Bool {
  @blurb.phrases.any(phrase => phrase.span == span)
    and any token in version.tokens() { span.contains(token.span) }
}

// A text that was never measured takes no room here, so that's no excuse to overlook a version.
spec fn measured(widths: Widths, pieces: [Piece]) -> [Extent] {
  pieces.map(piece => extent_of(widths, piece))
}

spec fn extent_of(widths: Widths, piece: Piece) -> Extent {
  opaque
  Extent {
    width: widths.get(piece.text()) else 0,
    space: if piece.closing.is_spaced { widths.get(" ") else 0 } else { 0 },
    characters: u32.of(piece.counts().0) else 0,
    blanks: u32.of(piece.counts().1) else 0,
  }
}

// `measure` is given every text that some version might show, and returns their widths in order.
pub fn Galley.new(blurb: Blurb, measure: fn([Text]) -> List<u32>) -> Galley {
  claim result.blurb == blurb

  versions = Graph(blurb)
  Graph { edges, goal, .. } = versions
  var widths = Widths()
  widths[" "] = 0
  for edge in edges {
    for piece in edge.pieces { widths[piece.text()] = 0 }
  }

  texts = widths.keys()
  for index, width in measure(texts) { widths[texts[index]] = width }
  steps = edges.map(edge => step_for(blurb, widths, edge))
  decisions = edges.map(edge => edge.decision)
  settled = edges.map(edge => Size((edge.end.stage - 1).clamp(0, blurb.phrases.size)))
  Galley { blurb, widths, steps, decisions, settled, goal, graph: proof_only(versions) }
}

fn step_for(blurb: Blurb, widths: Widths, edge: Edge) -> Step {
  claim is_step_for(blurb, widths, edge, result)

  points = edge.decision.map(it => blurb.points(blurb.phrases[it.phrase], it.choice)) else 0
  Step { from: edge.from, to: edge.to, words: extents(widths, edge.pieces), points: u8(points) }
}

fn extents(widths: Widths, pieces: [Piece]) -> List<Extent> {
  claim result == measured(widths, pieces)
  claim wrapping.characters_of(result) == mending.characters_in(pieces)

  pieces.map(piece => {
    (characters, blanks) = piece.characters()
    Extent {
      width: width_of(widths, piece.text()),
      space: if piece.closing.is_spaced { width_of(widths, " ") } else { 0 },
      characters: u32(characters),
      blanks: u32(blanks),
    }
  })
}

fn width_of(widths: Widths, text: Str) -> u32 {
  widths.get(text) else panic("the graph has every piece that a version can show")
}

// Returns the most valuable version that fits and obeys the terms, or none if there isn't one.
pub fn Galley.fit(self, room: Room, terms: Terms) -> Version? {
  claim if result is some(version) { @can_show(room, terms, version) }

  // If any version fits then it gives one, and no other is worth more.
  claim every rival: Version {
    if @can_show(room, terms, rival) { result is some(version) and rival.points <= version.points }
  }

  // A partner's app is never handed a text that it would refuse.
  claim if result is some(version) and room.limit is some(limit) {
    version.text().char_count() <= limit
  }

  claim if result is some(version) { choosing.has_required_words(@blurb, version.tokens()) }
  claim if result is some(version) { choosing.is_in_order(version.tokens()) }
  claim if result is some(version) {
    choosing.honors_drops(@blurb, version.choices, version.tokens())
  }

  // A spoiler that's pinned to Dropped never gets out, and no word is left without what it needs.
  claim if result is some(version) {
    every pin in terms.pins {
      pin.setting != :dropped or not @has_words_of(version, pin.phrase)
    }
  }

  claim if result is some(version) {
    every link in terms.links {
      if link.wording is none and @has_words_of(version, link.phrase) {
        combinations.choice_for(@blurb, version.choices, link.needed) != some(Choice.drop)
      }
    }
  }

  claim if result is some(version) { mending.keeps_sentences(@blurb, version.pieces) }

  // With the switch off no article is mended, so `Piece.letters` shows every word as it was typed.
  claim if result is some(version) and not @blurb.mends_articles {
    every piece in version.pieces { piece.closing.takes_an is none }
  }

  proof every_version_is_a_route(self, room, terms)
  Found { route, points } = try @best_route(room, terms, @steps)
  choices = @choices_along(route)
  pieces = mending.mend(@blurb, choosing.choose(@blurb, choices))
  proof every_route_is_a_version(self, room, choices, pieces, route)
  proof a_lawful_route_obeys(self, choices, route, terms)

  // So the next line never panics.
  prove room.holds(flowed(room, Cursor {}, measured(@widths, pieces)))
  lines = room.wrap(extents(@widths, pieces)) else panic("the search found that these words fit")
  Version { choices, pieces, lines, points }
}

// A pin bars the steps that go against it. A link is a clash between the steps that show its
// phrase, or its wording, and those that drop what it needs.
fn Galley.best_route(self, room: Room, terms: Terms, steps: [Step]) -> Found? {
  claim if result is some(best) {
    search.is_fitting_route(room, steps, best.route, @goal)
      and @is_lawful(best.route, terms)
      and best.points == search.points_of(steps, best.route)
  }

  claim every rival: AnyRoute {
    if search.is_fitting_route(room, steps, rival.route, @goal) and @is_lawful(rival.route, terms) {
      result is some(best) and search.points_of(steps, rival.route) <= best.points
    }
  }

  var barred = List<Bool>()
  for at, pin in terms.pins {
    invariant every it: AnyRoute {
      search.takes_any(it.route, barred)
        == any done in terms.pins[..at] { @settles(it.route, done.phrase, done.setting, false) }
    }

    barred = branching.either(barred, @steps_where(pin.phrase, pin.setting, is_met: false))
  }

  clashes = terms.links.map(link => Clash {
    one: @steps_where(link.phrase, link.trigger(), is_met: true),
    other: @steps_where(link.needed, :dropped, is_met: true),
  })

  // These rule out just the routes that the terms do.
  prove every it: AnyRoute {
    branching.is_clear(it.route, barred, clashes) == @is_lawful(it.route, terms)
  }

  branching.best_route(room, steps, @goal, barred, clashes)
}

// The steps that settle a phrase so as to meet a setting, or so as not to.
fn Galley.steps_where(self, span: Span, setting: Setting, is_met: Bool) -> List<Bool> {
  claim every it: AnyRoute {
    search.takes_any(it.route, result) == @settles(it.route, span, setting, is_met)
  }

  phrase = @blurb.phrases.find_where(it => it.span == span) else return []
  List.filled_by(
    @steps.size,
    index => @choice_on(index, phrase) is some(choice) and setting.is_met_by(choice) == is_met,
  )
}

// A step settles the phrase that it decides, and drops those that it passes over.
fn Galley.choice_on(self, index: Size, phrase: Size) -> Choice? {
  decision = try @decisions[index]
  if phrase == decision.phrase { return decision.choice }
  if decision.phrase < phrase < @settled[index] { Choice.drop } else { none }
}

// A route never comes to the phrases inside one that it drops or shortens.
fn Galley.choices_along(self, route: [Size]) -> List<Choice> {
  proved require search.is_route(@steps, route, @goal)
  claim every index in route { @is_taken(result, index) }

  proof a_route_is_linked(@steps, route, @goal)
  var choices = List.filled(@blurb.phrases.size, Choice.drop)
  for at, index in route {
    spec decided = if at == 0 { 0 } else { @decided_at(@steps[route[at - 1]].to) }

    invariant every later in decided..choices.size { choices[later] == :drop }
    invariant every done in route[..at] {
      @is_taken(choices, done) and @graph.edges[done].end.decided(@blurb) <= decided
    }

    proof steps_are_edges(self, index)
    if @decisions[index] is some(decision) { choices[decision.phrase] = decision.choice }
  }

  choices
}

// Whether any version that obeys the terms fits. With nothing to earn, the search only follows the
// shortest one.
pub fn Galley.can_fit(self, room: Room, terms: Terms) -> Bool {
  claim if @fit(room, terms) returns found { result == (found is not none) }

  // If it says no, then nothing fits this room or any smaller one.
  claim every small: Room {
    if small.is_within(room) and @can_show_any(small, terms) { result }
  }

  pointless = @steps.map(step => Step { ..step, points: 0 })
  proof every_version_is_a_route(self, room, terms)

  // Points take no room.
  prove every it: AnyRoute {
    search.is_fitting_route(room, pointless, it.route, @goal)
      == search.is_fitting_route(room, @steps, it.route, @goal)
  }

  @best_route(room, terms, pointless) is not none
}

const boundless = Room { width: u32.max_value(), lines: u32.max_value() }

// Whether no version obeys the terms, however large its box is, and with no limit.
pub fn Galley.has_conflict(self, terms: Terms) -> Bool {
  claim if result {
    every room: Room { not @can_show_any(room, terms) }
  }

  claim if @fit(boundless, terms) returns found { result == (found is none) }

  not @can_fit(boundless, terms)
}
