// Lays out every version of a description as a route through one small graph.
//
// Mending changes a word's width, so the graph holds words as they'd be shown. How one ends depends
// on the word after it, which is why a junction holds back the last word that has been chosen.
import ./blurb { Blurb }
import ./choosing { Token }
import ./mending { Opening, Piece }
import ./phrase { Choice }

pub data Decision { phrase: Size, choice: Choice }

pub data Edge { from: Size, to: Size, decision: Decision?, pieces: List<Piece> }

// Every route begins at junction 0 and ends at `goal`.
pub data Graph { edges: List<Edge>, goal: Size }

data Held { opening: Opening, token: Token }

// A way on from a junction. Stage 0 is the start, and stage n + 1 decides phrase n.
data Turn { decision: Decision?, tokens: List<Token>, stage: Size }

pub fn Graph.new(blurb: Blurb) -> Graph {
  last_stage = blurb.phrases.size + 1

  // Each stage's junctions are known by what they hold, and have the edges that come into them.
  var stages = List.filled(last_stage + 1, Map<Held?, List<Size>>())
  var edges = List<Edge>(), junction: Size = 0
  stages[0][none] = []
  for stage in 0..=last_stage {
    stage_end = junction + stages[stage].size
    for held, edges_in in replace(edit stages[stage], Map()) {
      for index in edges_in { edges[index].to = junction }
      if stage == last_stage {
        pieces = release(blurb, held, none)
        edges.push(Edge { from: junction, to: stage_end, decision: none, pieces })
      } else {
        for turn in turns(blurb, stage, held) {
          (pieces, still_held) = say(blurb, held, turn.tokens)
          stages[turn.stage].get_or_insert(still_held, []).push(edges.size)
          edges.push(Edge { from: junction, to: 0, decision: turn.decision, pieces })
        }
      }

      junction += 1
    }
  }

  Graph { edges, goal: junction }
}

fn turns(blurb: Blurb, stage: Size, held: Held?) -> List<Turn> {
  if stage == 0 { return [run_on(blurb, none, [], from: 0, first_phrase: 0)] }
  index = stage - 1
  phrase = blurb.phrases[index]
  choices = phrase.choices().filter(it => it != :drop or not is_last_chance(blurb, index, held))
  choices.map(choice => {
    tokens = if choice is :shorten(wording) {
      choosing.reworded(blurb, phrase, wording)
    } else {
      []
    }

    from = if choice == :keep { phrase.span.from } else { phrase.span.to }
    run_on(blurb, Decision { phrase: index, choice }, tokens, from, index + 1)
  })
}

// Adds the description's own words, as far as the next phrase that has to be decided.
fn run_on(
  blurb: Blurb,
  decision: Decision?,
  take tokens: List<Token>,
  from: Size,
  first_phrase: Size,
) -> Turn {
  var next = first_phrase
  while blurb.phrases.get(next) is some(phrase) and phrase.span.from < from { next += 1 }
  for place in from..(blurb.phrases.get(next)?.span.from else blurb.words.size) {
    tokens.push(choosing.original(blurb, place))
  }

  Turn { decision, tokens, stage: next + 1 }
}

// A phrase that's made only of other phrases can't earn its points while all of them are dropped.
fn is_last_chance(blurb: Blurb, index: Size, held: Held?) -> Bool {
  span = blurb.phrases[index].span
  said_up_to = held?.token.span.to else 0
  blurb.phrases[..index].any(outer => outer.span.to == span.to and said_up_to <= outer.span.from)
}

// Returns the pieces that these tokens complete, and the word that's then held back.
fn say(blurb: Blurb, take held: Held?, tokens: [Token]) -> (List<Piece>, Held?) {
  var pieces = List<Piece>()
  for token in tokens {
    pieces.append(release(blurb, held, token))
    held = Held { opening: mending.opening_of(blurb, held?.token, token), token }
  }

  (pieces, held)
}

fn release(blurb: Blurb, held: Held?, next: read Token?) -> List<Piece> {
  Held { opening, token } = held else return []
  [Piece { opening, token, closing: mending.closing_of(blurb, opening, token, next) }]
}
