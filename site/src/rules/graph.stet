// Lays out every version of a description as a route through one small graph.
//
// Mending changes a word's width, so the graph holds words as they'd be shown. How one ends depends
// on the word after it, which is why a junction holds back the last word that has been chosen.
import ./blurb { Blurb }
import ./choosing { Token, cuts_end_by, originals, said_before }
import ./combinations { is_combination, is_permitted, reads_as, says_some_of }
import ./mending { Opening, Piece }
import ./phrase { Choice }

part proofs/exits
part proofs/holding
part proofs/numbering
part proofs/walking

pub data Decision { phrase: Size, choice: Choice }

data Held { opening: Opening, token: Token }

// Stage 0 is the start, and stage n + 1 decides phrase n. The next lets go of the last word, and
// the one after that is the goal.
pub type Junction { pub readonly stage: Size, held: Held? = none }

// `from` and `to` are indexes of junctions, and `end` is the one at `to`.
pub data Edge { from: Size, to: Size, end: Junction, decision: Decision?, pieces: List<Piece> }

// Every route begins at junction 0 and ends at `goal`.
pub data Graph { junctions: List<Junction>, edges: List<Edge>, goal: Size }

// A stage's junctions are known by what they hold.
type Stage = Map<Held?, ()>

// Each junction has an edge for every decision that's open there, and has no others.
pub spec fn Graph.lays_out(self, blurb: Blurb) -> Bool {
  opaque
  @junctions.first() == Junction { stage: 0 }
    and @junctions.get(@goal) is some(goal)
    and goal.stage == blurb.phrases.size + 2
    and goal.held is none
    and are_exits(blurb, @junctions, @edges)
    and every edge in @edges {
      @junctions.get(edge.to) == edge.end
        and (edge.end.stage < blurb.phrases.size + 2 or edge.to == @goal)
    }
}

pub fn Graph.new(blurb: Blurb) -> Graph {
  claim result.lays_out(blurb)

  goal = Junction { stage: blurb.phrases.size + 2 }
  var stages = List.filled(goal.stage + 1, Stage())
  _ = enter(edit stages, Junction { stage: 0 })
  _ = enter(edit stages, goal)
  var junctions = List<Junction>(), edges = List<Edge>(), stage_starts = List<Size>()
  for stage in 0..goal.stage + 1 {
    invariant stages.size == goal.stage + 1 and stage_starts.size == stage
    invariant stage == 0 and junctions.size == 0 or stage_starts.first() == 0
    invariant rank_of(stages, Junction { stage: 0 }) == 0 and rank_of(stages, goal) == 0
    invariant are_exits(blurb, junctions, edges) and are_ranked(stages, edges)
    invariant are_numbered(stages, stage_starts, junctions)

    spec (earlier_stages, earlier_junctions) = (stages, junctions)
    stage_start = junctions.size
    all_held = stages[stage].keys()
    for rank, held in all_held {
      invariant junctions.size == stage_start + rank and earlier_junctions.is_prefix_of(junctions)
      invariant every done in 0..rank {
        junctions[stage_start + done] == Junction { stage, held: all_held[done] }
      }

      invariant has_grown_after(stage, earlier_stages, stages)
      invariant are_exits(blurb, junctions, edges) and are_ranked(stages, edges)

      add_exits(blurb, Junction { stage, held }, edit junctions, edit stages, edit edges)
    }

    stage_starts.push(stage_start)
  }

  // Until now an edge has counted only the junctions of the stage that it leads to.
  spec ranked = edges
  for edit edge in edges { edge.to += stage_starts[edge.end.stage] }
  prove edges.size == ranked.size and every index, edge in ranked {
    edges[index].to == edge.to + stage_starts[edge.end.stage]
      and edges[index] == Edge { ..edge, to: edges[index].to }
  }

  Graph { junctions, edges, goal: stage_starts[goal.stage] }
}

// Returns the junction's position among those of its stage.
fn enter(edit stages: List<Stage>, junction: Junction) -> Size {
  claim rank_of(stages, junction) == result
  claim has_grown_after(junction.stage - 1, old stages, stages)

  stages[junction.stage].position_or_insert(junction.held, ())
}

fn add_exits(
  blurb: Blurb,
  take start: Junction,
  edit junctions: List<Junction>,
  edit stages: List<Stage>,
  edit edges: List<Edge>,
) {
  proved require are_exits(blurb, junctions, edges) and are_ranked(stages, edges)
  claim are_exits(blurb, junctions, edges) and are_ranked(stages, edges)
  claim junctions == old junctions + [start] and has_grown_after(start.stage, old stages, stages)

  decisions = open_decisions(blurb, start)
  for index, decision in decisions {
    invariant (old edges).is_prefix_of(edges) and edges.size == old edges.size + index
    invariant every done in 0..index {
      edge = edges[old edges.size + done]
      edge.from == junctions.size
        and edge.decision == decisions[done]
        and is_exit(blurb, start, edge.decision, edge.pieces, edge.end)
    }

    (pieces, end) = follow(blurb, start, decision)
    to = enter(edit stages, end)
    edges.push(Edge { from: junctions.size, to, end, decision, pieces })
  }

  junctions.push(start)
}

fn open_decisions(blurb: Blurb, start: Junction) -> List<Decision?> {
  claim every decision: Decision? { result.has(decision) == is_open(blurb, start, decision) }

  if start.stage == 0 or start.stage == blurb.phrases.size + 1 { return [none] }
  index = start.stage - 1
  phrase = blurb.phrases.get(index) else return []
  can_drop = not is_last_chance(blurb, index, start.held)
  choices = phrase.choices().filter(choice => choice != :drop or can_drop)
  choices.map(choice => some(Decision { phrase: index, choice }))
}

// Says a decision's wording and then the description's own words, as far as the next phrase that
// has to be decided. Returns the pieces that this completes, and the junction that it comes to.
fn follow(blurb: Blurb, start: Junction, decision: Decision?) -> (List<Piece>, Junction) {
  proved require is_open(blurb, start, decision)
  claim is_exit(blurb, start, decision, result.0, result.1)

  if start.stage > blurb.phrases.size {
    return (release(blurb, start.held, none), Junction { stage: start.stage + 1 })
  }

  var tokens = List<Token>(), from: Size = 0
  if decision is some(Decision { phrase: index, choice }) {
    phrase = blurb.phrases[index]
    if choice is :shorten(wording) { tokens = choosing.reworded(blurb, phrase, wording) }
    from = if choice == :keep { phrase.span.from } else { phrase.span.to }
  }

  stage = next_stage(blurb, start.stage, from)
  for place in from..(blurb.phrases.get(stage - 1)?.span.from else blurb.words.size) {
    invariant tokens == wording_for(blurb, decision) + originals(blurb, from, place)

    tokens.push(choosing.original(blurb, place))
  }

  (pieces, held) = say(blurb, start.held, tokens)
  (pieces, Junction { stage, held })
}

// Passes over the phrases that begin before the word at `from`.
fn next_stage(blurb: Blurb, stage: Size, from: Size) -> Size {
  proved require stage <= blurb.phrases.size and from <= blurb.words.size
  claim is_next_stage(blurb, stage, from, result)

  var next = stage
  while blurb.phrases.get(next) is some(phrase) and phrase.span.from < from { next += 1 }
  next + 1
}

// A phrase that's made only of other phrases can't earn its points while all of them are dropped.
fn is_last_chance(blurb: Blurb, index: Size, held: Held?) -> Bool {
  span = blurb.phrases[index].span
  said_up_to = held?.token.span.to else 0
  blurb.phrases[..index].any(outer => outer.span.to == span.to and said_up_to <= outer.span.from)
}

// Returns the pieces that these tokens complete, and the word that's then held back.
fn say(blurb: Blurb, take held: Held?, tokens: [Token]) -> (List<Piece>, Held?) {
  claim continues(blurb, held, tokens, result.0, result.1)

  var pieces = List<Piece>()
  for index, token in tokens {
    invariant continues(blurb, old held, tokens[..index], pieces, held)

    pieces.append(release(blurb, held, token))
    held = hold(blurb, held, token)
  }

  (pieces, held)
}

fn hold(blurb: Blurb, held: Held?, token: Token) -> Held {
  claim is_held_next(blurb, held, token, result)

  opening = mending.opening_of(blurb, held?.token, token)
  prove mending.due_opening(blurb, held?.token, token) == opening

  proof the_next_word_is_held(blurb, held, held?.token, token, opening)
  Held { opening, token }
}

fn release(blurb: Blurb, held: Held?, next: read Token?) -> List<Piece> {
  claim is_released(blurb, held, next, result)

  Held { opening, token } = held else return []
  closing = mending.closing_of(blurb, opening, token, next)
  [Piece { opening, token, closing }]
}
