// Some choices and a walk through the graph keep in step, an edge at a time. Here `whole` is the
// version that the choices give.
part of graph

// How many phrases have been decided when a junction is reached.
pub spec fn Junction.decided(self, blurb: Blurb) -> Int {
  min(max(@stage - 1, 0), blurb.phrases.size)
}

spec fn words_chosen(blurb: Blurb, choices: [Choice], stage: Int) -> Int {
  said_before(blurb, choices, place_of(blurb, stage)).size
}

// How many pieces are complete when a junction is reached.
pub spec fn Junction.completed(self, blurb: Blurb, choices: [Choice]) -> Int {
  words_chosen(blurb, choices, @stage) - if @held is none { 0 } else { 1 }
}

// The choices make the edge's decision, and drop the phrases that it passes over.
pub spec fn takes(blurb: Blurb, choices: [Choice], start: Junction, edge: Edge) -> Bool {
  every index in start.decided(blurb)..edge.end.decided(blurb) {
    choices.get(index)
      == if edge.decision is some(it) and it.phrase == index { it.choice } else { Choice.drop }
  }
}

spec fn is_sound_so_far(blurb: Blurb, choices: [Choice], count: Int, place: Int) -> Bool {
  count <= choices.size and choices.size == blurb.phrases.size and every index in 0..count {
    span = blurb.phrases[index].span
    is_permitted(blurb, choices, index)
      and (choices[index] != :keep or place < span.to or says_some_of(blurb, choices, span))
  }
}

// The junction holds the last word that the choices have said, and isn't inside a phrase that they
// cut. What they've decided so far could begin a combination.
pub spec fn is_reached(
  blurb: Blurb,
  choices: [Choice],
  whole: [Piece],
  junction: Junction,
) -> Bool {
  opaque
  (decided, place) = (junction.decided(blurb), place_of(blurb, junction.stage))
  is_goal = junction.stage == blurb.phrases.size + 2
  (is_goal or junction.held == held_after(whole, words_chosen(blurb, choices, junction.stage)))
    and cuts_end_by(blurb, choices, decided, place)
    and is_sound_so_far(blurb, choices, decided, place)
}

pub proof fn the_start_is_reached(blurb: Blurb, choices: [Choice], whole: [Piece], graph: Graph) {
  require graph.lays_out(blurb) and choices.size == blurb.phrases.size
  claim graph.junctions.first() is some(start)
    and is_reached(blurb, choices, whole, start)
    and start.stage == 0
    and start.completed(blurb, choices) == 0
}

pub proof fn the_goal_ends_a_version(
  blurb: Blurb,
  choices: [Choice],
  whole: [Piece],
  graph: Graph,
) {
  require graph.lays_out(blurb)
    and reads_as(blurb, choices, whole)
    and graph.goal < graph.junctions.size

  spec goal = graph.junctions[graph.goal]

  require is_reached(blurb, choices, whole, goal)

  claim is_combination(blurb, choices)
  claim goal.decided(blurb) == choices.size and goal.completed(blurb, choices) == whole.size
}

// The choices decide a stage as `decision` does, and `next` is the stage that this leads to.
spec fn is_turn(
  blurb: Blurb,
  choices: [Choice],
  stage: Size,
  decision: Decision?,
  next: Int,
) -> Bool {
  cuts_end_by(blurb, choices, stage - 1, place_of(blurb, stage))
    and is_next_stage(blurb, stage, resumes_at(blurb, decision), next)
    and if stage == 0 {
      decision is none
    } else {
      decision == Decision { phrase: stage - 1, choice: choices[stage - 1] }
    }
}

proof fn a_turn_says_its_words(
  blurb: Blurb,
  choices: [Choice],
  stage: Size,
  decision: Decision?,
  next: Size,
) {
  require is_turn(blurb, choices, stage, decision, next)

  spec (from, to) = (place_of(blurb, stage), place_of(blurb, next))
  claim cuts_end_by(blurb, choices, next - 1, to)
  claim said_before(blurb, choices, to)
    == said_before(blurb, choices, from) + said_on(blurb, decision, next)

  resumed = resumes_at(blurb, decision)
  choosing.uncut_words_are_said(blurb, choices, resumed, to)
  if stage > 0 and choices[stage - 1] != :keep {
    choosing.a_cut_says_its_wording(blurb, choices, stage - 1, resumed)
  }
}

proof fn the_last_word_is_held(blurb: Blurb, choices: [Choice], whole: [Piece], stage: Size) {
  require reads_as(blurb, choices, whole)

  spec said = said_before(blurb, choices, place_of(blurb, stage))
  claim has_tokens(whole, 0, said) and held_after(whole, said.size)?.token == said.last()
  claim mending.is_mended(blurb, whole) and (stage <= blurb.phrases.size or said.size == whole.size)

  choosing.saying_only_adds(blurb, choices, place_of(blurb, stage), blurb.words.size)
}

// The held word tells whether anything has yet been said of a phrase round the one being decided.
proof fn the_held_word_tells(blurb: Blurb, choices: [Choice], index: Size, outer: Size) {
  require outer < index < blurb.phrases.size

  spec (begins, place) = (blurb.phrases[outer].span.from, blurb.phrases[index].span.from)

  require cuts_end_by(blurb, choices, index, place) and place < blurb.phrases[outer].span.to

  spec said = said_before(blurb, choices, place)
  claim (begins < (said.last()?.span.to else 0))
    == (said_before(blurb, choices, begins).size < said.size)

  choosing.saying_only_adds(blurb, choices, begins, place)
  choosing.nothing_reaches_across(blurb, choices, begins, begins)
}

// A kept phrase that ends along an edge has had something said, before that edge or on it.
proof fn an_edge_empties_no_phrase(
  blurb: Blurb,
  choices: [Choice],
  whole: [Piece],
  start: Junction,
  edge: Edge,
  kept: Size,
) {
  require is_exit(blurb, start, edge.decision, edge.pieces, edge.end)
    and reads_as(blurb, choices, whole)
  require is_reached(blurb, choices, whole, start)
    and is_turn(blurb, choices, start.stage, edge.decision, edge.end.stage)
  require kept < start.stage and choices[kept] == :keep

  spec (span, place) = (blurb.phrases[kept].span, place_of(blurb, start.stage))

  require place < span.to <= place_of(blurb, edge.end.stage)

  claim says_some_of(blurb, choices, span)

  (index, resumed) = (start.stage - 1, resumes_at(blurb, edge.decision))
  choosing.saying_only_adds(blurb, choices, span.from, place)
  choosing.uncut_words_are_said(blurb, choices, resumed, span.to)
  if choices[index] != :keep {
    choosing.a_cut_says_its_wording(blurb, choices, index, resumed)
  }

  if choices[index] == :drop and resumed == span.to {
    prove is_open(blurb, start, edge.decision)
    the_last_word_is_held(blurb, choices, whole, start.stage)
    the_held_word_tells(blurb, choices, index, kept)
  }
}

pub proof fn an_edge_keeps_in_step(
  blurb: Blurb,
  choices: [Choice],
  whole: List<Piece>,
  start: Junction,
  edge: Edge,
) {
  require is_exit(blurb, start, edge.decision, edge.pieces, edge.end)
    and reads_as(blurb, choices, whole)
  require is_reached(blurb, choices, whole, start) and takes(blurb, choices, start, edge)
  claim is_reached(blurb, choices, whole, edge.end)

  if start.stage > blurb.phrases.size { return }
  an_edge_has_the_next_pieces(blurb, choices, whole, start, edge)

  prove every kept in 0..start.stage {
    span = blurb.phrases[kept].span
    if choices[kept] == :keep
        and place_of(blurb, start.stage) < span.to <= place_of(blurb, edge.end.stage) {
      says_some_of(blurb, choices, span)
    }
  } by {
    an_edge_empties_no_phrase(blurb, choices, whole, start, edge, kept)
  }
}

pub proof fn an_edge_has_the_next_pieces(
  blurb: Blurb,
  choices: [Choice],
  whole: List<Piece>,
  start: Junction,
  edge: Edge,
) {
  require is_exit(blurb, start, edge.decision, edge.pieces, edge.end)
    and reads_as(blurb, choices, whole)
  require is_reached(blurb, choices, whole, start) and takes(blurb, choices, start, edge)

  spec (from, to) = (start.completed(blurb, choices), edge.end.completed(blurb, choices))
  claim 0 <= from <= to <= whole.size and edge.pieces == whole[from..to]
  claim start.stage > blurb.phrases.size
    or edge.end.held == held_after(whole, words_chosen(blurb, choices, edge.end.stage))

  count = words_chosen(blurb, choices, start.stage)
  the_last_word_is_held(blurb, choices, whole, start.stage)
  prove is_holding(blurb, whole, count, start.held)
  if start.stage <= blurb.phrases.size {
    tokens = said_on(blurb, edge.decision, edge.end.stage)
    a_turn_says_its_words(blurb, choices, start.stage, edge.decision, edge.end.stage)
    the_last_word_is_held(blurb, choices, whole, edge.end.stage)
    prove continues_in(blurb, whole, count, start.held, tokens, edge.pieces, edge.end.held)
  }
}

// A combination always has an edge to take, until it comes to the goal.
pub proof fn a_combination_goes_on(
  blurb: Blurb,
  choices: [Choice],
  whole: [Piece],
  graph: Graph,
  at: Size,
) {
  require graph.lays_out(blurb)
    and is_combination(blurb, choices)
    and reads_as(blurb, choices, whole)
  require at < graph.junctions.size

  spec start = graph.junctions[at]

  require is_reached(blurb, choices, whole, start) and start.stage <= blurb.phrases.size + 1

  claim any edge in graph.edges { edge.from == at and takes(blurb, choices, start, edge) }

  its_decision_is_open(blurb, choices, whole, start)
  prove has_exits(blurb, start, at, graph.edges)
}

spec fn decision_at(choices: [Choice], stage: Size) -> Decision? {
  choice = try choices.get(stage - 1)
  Decision { phrase: stage - 1, choice }
}

proof fn its_decision_is_open(blurb: Blurb, choices: [Choice], whole: [Piece], start: Junction) {
  require is_combination(blurb, choices) and reads_as(blurb, choices, whole)
  require is_reached(blurb, choices, whole, start) and start.stage <= blurb.phrases.size + 1
  claim is_open(blurb, start, decision_at(choices, start.stage))

  index = start.stage - 1
  if blurb.phrases.get(index) is some(phrase) {
    prove cuts_end_by(blurb, choices, index, phrase.span.from)
    prove phrase.offers(choices[index])
    if choices[index] == :drop {
      choosing.a_cut_says_its_wording(blurb, choices, index, phrase.span.to)
      the_last_word_is_held(blurb, choices, whole, start.stage)
      prove every outer in 0..index {
        if blurb.phrases[outer].span.to == phrase.span.to {
          blurb.phrases[outer].span.from < (start.held?.token.span.to else 0)
        }
      } by {
        the_held_word_tells(blurb, choices, index, outer)
      }
    }
  }
}
