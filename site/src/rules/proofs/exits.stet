// Which edges a junction should have, and what each should say.
part of graph

spec fn are_exits(blurb: Blurb, junctions: [Junction], edges: [Edge]) -> Bool {
  (every edge in edges {
    junctions.get(edge.from) is some(start)
      and is_exit(blurb, start, edge.decision, edge.pieces, edge.end)
  }) and every from, start in junctions { has_exits(blurb, start, from, edges) }
}

spec fn has_exits(blurb: Blurb, start: Junction, from: Int, edges: [Edge]) -> Bool {
  every decision: Decision? {
    if is_open(blurb, start, decision) {
      any edge in edges { edge.from == from and edge.decision == decision }
    }
  }
}

spec fn is_open(blurb: Blurb, start: Junction, decision: Decision?) -> Bool {
  opaque
  if start.stage == 0 or start.stage == blurb.phrases.size + 1 { return decision is none }
  Decision { phrase, choice } = decision else return false
  phrase == start.stage - 1
    and phrase < blurb.phrases.size
    and blurb.phrases[phrase].offers(choice)
    and not (choice == :drop and leaves_outer_empty(blurb, phrase, start.held))
}

spec fn leaves_outer_empty(blurb: Blurb, index: Size, held: Held?) -> Bool {
  index < blurb.phrases.size and any outer in 0..index {
    blurb.phrases[outer].span.to == blurb.phrases[index].span.to
      and (held?.token.span.to else 0) <= blurb.phrases[outer].span.from
  }
}

pub spec fn is_exit(
  blurb: Blurb,
  start: Junction,
  decision: Decision?,
  pieces: [Piece],
  end: Junction,
) -> Bool {
  opaque

  claim if result { start.stage < end.stage <= blurb.phrases.size + 2 }
  claim if result and end.stage == blurb.phrases.size + 2 { end.held is none }
  claim if result and decision is some(it) {
    start.decided(blurb) == it.phrase and it.phrase < end.decided(blurb)
  }

  if not is_open(blurb, start, decision) { return false }
  if start.stage == blurb.phrases.size + 1 {
    return end.stage == start.stage + 1
      and end.held is none
      and is_released(blurb, start.held, none, pieces)
  }

  if decision?.choice is some(:shorten(_)) and wording_for(blurb, decision).is_empty() {
    return false
  }

  is_next_stage(blurb, start.stage, resumes_at(blurb, decision), end.stage)
    and continues(blurb, start.held, said_on(blurb, decision, end.stage), pieces, end.held)
}

// The first of the description's words that a decision leaves to be said.
spec fn resumes_at(blurb: Blurb, decision: Decision?) -> Int {
  claim 0 <= result <= blurb.words.size

  Decision { phrase, choice } = decision else return 0
  span = blurb.phrases.get(phrase)?.span else return 0
  if choice == :keep { span.from } else { span.to }
}

// The first of the description's words that hasn't been settled when a stage begins.
spec fn place_of(blurb: Blurb, stage: Int) -> Int {
  claim 0 <= result <= blurb.words.size

  if stage <= 0 {
    0
  } else {
    blurb.phrases.get(stage - 1)?.span.from else blurb.words.size
  }
}

spec fn is_next_stage(blurb: Blurb, stage: Size, from: Int, next: Int) -> Bool {
  stage < next <= blurb.phrases.size + 1
    and from <= place_of(blurb, next)
    and every passed in stage..next - 1 { blurb.phrases[passed].span.from < from }
}

spec fn wording_for(blurb: Blurb, decision: Decision?) -> [Token] {
  Decision { phrase: index, choice } = decision else return []
  phrase = blurb.phrases.get(index) else return []
  choosing.said_instead(blurb, phrase, choice)
}

// What's said on the way from a decision to the stage after it.
spec fn said_on(blurb: Blurb, decision: Decision?, next: Int) -> [Token] {
  wording_for(blurb, decision)
    + originals(blurb, resumes_at(blurb, decision), place_of(blurb, next))
}
