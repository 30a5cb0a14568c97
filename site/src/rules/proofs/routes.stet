// The graph's routes are just the description's versions, with the same words and the same points.
part of fitting

spec fn is_step_for(blurb: Blurb, widths: Widths, edge: Edge, step: Step) -> Bool {
  opaque
  step.from == edge.from
    and step.to == edge.to
    and step.words == measured(widths, edge.pieces)
    and step.points == earned_by(blurb, edge.decision)
}

spec fn earned_by(blurb: Blurb, decision: Decision?) -> Int {
  Decision { phrase: index, choice } = decision else return 0
  phrase = blurb.phrases.get(index) else return 0
  combinations.earned(blurb, phrase, choice)
}

// The choices take the edge with this index.
spec fn Galley.is_taken(self, choices: [Choice], index: Size) -> Bool {
  edge = @graph.edges.get(index) else return false
  start = @graph.junctions.get(edge.from) else return false
  graph.takes(@blurb, choices, start, edge)
}

spec fn Galley.decided_at(self, junction: Int) -> Int {
  @graph.junctions.get(junction)?.decided(@blurb) else 0
}

// The route has come to `at`, with the words and the points that the version has by then.
spec fn Galley.is_in_step(
  self,
  room: Room,
  choices: [Choice],
  whole: [Piece],
  route: [Size],
  at: Size,
) -> Bool {
  opaque
  junction = @graph.junctions.get(at) else return false
  completed = junction.completed(@blurb, choices)
  search.is_route(@steps, route, at)
    and graph.is_reached(@blurb, choices, whole, junction)
    and 0 <= completed <= whole.size
    and search.cursor_after(room, @steps, route)
      == flowed(room, Cursor {}, measured(@widths, whole[..completed]))
    and search.points_of(@steps, route) == worth(@blurb, choices, junction.decided(@blurb))
}

proof fn steps_are_edges(galley: Galley, index: Size) {
  require index < galley.steps.size

  spec (edge, step) = (galley.graph.edges[index], galley.steps[index])
  claim step.from == edge.from and step.to == edge.to
  claim galley.graph.junctions.get(edge.to) == edge.end
  claim edge.end.stage < galley.blurb.phrases.size + 2 or edge.to == galley.goal
  claim galley.graph.junctions.get(edge.from) is some(start)
    and graph.is_exit(galley.blurb, start, edge.decision, edge.pieces, edge.end)
}

proof fn an_edge_earns_its_points(blurb: Blurb, choices: [Choice], start: Junction, edge: Edge) {
  require graph.is_exit(blurb, start, edge.decision, edge.pieces, edge.end)
  require graph.takes(blurb, choices, start, edge)

  spec (from, to) = (start.decided(blurb), edge.end.decided(blurb))
  claim worth(blurb, choices, to) == worth(blurb, choices, from) + earned_by(blurb, edge.decision)
}

proof fn a_route_keeps_in_step(
  galley: Galley,
  room: Room,
  choices: [Choice],
  whole: List<Piece>,
  so_far: AnyRoute,
  index: Size,
) {
  spec route = so_far.route

  require reads_as(galley.blurb, choices, whole) and galley.is_taken(choices, index)
  require galley.is_in_step(room, choices, whole, route, galley.steps[index].from)

  claim galley.is_in_step(room, choices, whole, route + [index], galley.steps[index].to)

  (blurb, widths, edge) = (galley.blurb, galley.widths, galley.graph.edges[index])
  start = galley.graph.junctions[edge.from]
  graph.an_edge_keeps_in_step(blurb, choices, whole, start, edge)
  graph.an_edge_has_the_next_pieces(blurb, choices, whole, start, edge)
  an_edge_earns_its_points(blurb, choices, start, edge)
  pieces_flow_on(
    widths,
    room,
    whole,
    start.completed(blurb, choices),
    edge.end.completed(blurb, choices),
  )
}

proof fn pieces_flow_on(widths: Widths, room: Room, whole: [Piece], from: Int, to: Int) {
  require 0 <= from <= to <= whole.size

  spec (first, second) = (measured(widths, whole[..from]), measured(widths, whole[from..to]))
  claim flowed(room, Cursor {}, measured(widths, whole[..to]))
    == flowed(room, flowed(room, Cursor {}, first), second)

  // The later words start from wherever the earlier ones ended.
  wrapping.flowing_goes_on(room, Cursor {}, first, second)
}

// The route has all of the version's words, and all of its points.
spec fn Galley.is_route_of(
  self,
  room: Room,
  choices: [Choice],
  whole: [Piece],
  route: [Size],
) -> Bool {
  search.is_route(@steps, route, @goal)
    and search.cursor_after(room, @steps, route)
      == flowed(room, Cursor {}, measured(@widths, whole))
    and search.points_of(@steps, route) == worth(@blurb, choices, choices.size)
}

proof fn a_taken_route_is_in_step(
  galley: Galley,
  room: Room,
  choices: [Choice],
  whole: List<Piece>,
  route: [Size],
  at: Size,
) {
  require reads_as(galley.blurb, choices, whole) and search.is_route(galley.steps, route, at)
  require every index in route { galley.is_taken(choices, index) }
  decreases route.size
  claim galley.is_in_step(room, choices, whole, route, at)

  if route.last() is some(last) {
    earlier = route[..route.size - 1]
    a_taken_route_is_in_step(galley, room, choices, whole, earlier, galley.steps[last].from)
    a_route_keeps_in_step(galley, room, choices, whole, AnyRoute { route: earlier }, last)
  } else {
    // Nothing has been decided at the start, so any choices are in step there.
    graph.the_start_is_reached(galley.blurb, choices, whole, galley.graph)
  }
}

proof fn a_combination_reaches_the_goal(
  galley: Galley,
  room: Room,
  choices: [Choice],
  whole: List<Piece>,
  route: [Size],
  at: Size,
) {
  require is_combination(galley.blurb, choices) and reads_as(galley.blurb, choices, whole)
  require at < galley.graph.junctions.size and whole.size <= Size.max_items()

  spec stage = galley.graph.junctions[at].stage

  require stage <= choices.size + 2 and (stage < choices.size + 2 or at == galley.goal)
  require galley.is_in_step(room, choices, whole, route, at)
  require every index in route { galley.is_taken(choices, index) }
  decreases choices.size + 2 - stage

  claim any it: AnyRoute {
    galley.is_route_of(room, choices, whole, it.route)
      and every index in it.route { galley.is_taken(choices, index) }
  }

  if at == galley.goal { return }

  start = galley.graph.junctions[at]
  graph.a_combination_goes_on(galley.blurb, choices, whole, galley.graph, at)

  // Take that edge, and go on from the later stage that it leads to.
  if galley.graph.edges.find_where(
    edge => edge.from == at and graph.takes(galley.blurb, choices, start, edge)
  ) is some(index) {
    a_route_keeps_in_step(galley, room, choices, whole, AnyRoute { route }, index)
    a_combination_reaches_the_goal(
      galley,
      room,
      choices,
      whole,
      route + [index],
      galley.steps[index].to,
    )
  }
}

proof fn measuring_adds_no_characters(widths: Widths, pieces: [Piece]) {
  claim wrapping.characters_of(measured(widths, pieces)) <= mending.characters_in(pieces)

  if pieces.size > 0 {
    measuring_adds_no_characters(widths, pieces[..pieces.size - 1])
  }
}

proof fn every_version_is_a_route(galley: Galley, room: Room, terms: Terms) {
  claim every version: Version {
    if galley.can_show(room, terms, version) {
      any it: AnyRoute {
        search.is_fitting_route(room, galley.steps, it.route, galley.goal)
          and galley.is_lawful(it.route, terms)
          and search.points_of(galley.steps, it.route) == version.points
      }
    }
  } by {
    a_combination_reaches_the_goal(galley, room, version.choices, version.pieces, [], 0)
    measuring_adds_no_characters(galley.widths, version.pieces)
    wrapping.any_layout_flows(room, measured(galley.widths, version.pieces), version.lines)
    prove every it: AnyRoute {
      if search.is_route(galley.steps, it.route, galley.goal)
          and every index in it.route { galley.is_taken(version.choices, index) } {
        galley.is_lawful(it.route, terms)
      }
    } by {
      a_lawful_route_obeys(galley, version.choices, it.route, terms)
    }
  }
}

proof fn every_route_is_a_version(
  galley: Galley,
  room: Room,
  choices: [Choice],
  whole: List<Piece>,
  route: [Size],
) {
  require reads_as(galley.blurb, choices, whole)
    and search.is_route(galley.steps, route, galley.goal)
  require every index in route { galley.is_taken(choices, index) }
  claim is_combination(galley.blurb, choices) and galley.is_route_of(room, choices, whole, route)

  a_taken_route_is_in_step(galley, room, choices, whole, route, galley.goal)

  // Every phrase has been decided by the goal, and every piece is complete.
  graph.the_goal_ends_a_version(galley.blurb, choices, whole, galley.graph)
}

proof fn a_route_is_linked(steps: [Step], route: [Size], end: Int) {
  require search.is_route(steps, route, end)
  claim every index in route { index < steps.size }
  claim every at, index in route {
    steps[index].from == if at == 0 { 0 } else { steps[route[at - 1]].to }
  }

  if route.last() is some(last) {
    a_route_is_linked(steps, route[..route.size - 1], steps[last].from)
  }
}
