// Which combinations of choices there are, and what each is worth. Only claims use this, and it
// knows nothing of the graph or the search.
import ./blurb { Blurb }
import ./choosing { said_before }
import ./mending { Piece }
import ./phrase { Choice, Phrase, Span }
import ./ties { Link, Pin, Terms }

pub spec fn is_combination(blurb: Blurb, choices: [Choice]) -> Bool {
  choices.size == blurb.phrases.size and every index, phrase in blurb.phrases {
    is_permitted(blurb, choices, index)
      and (choices[index] != :keep or says_some_of(blurb, choices, phrase.span))
  }
}

// A phrase inside one that's dropped or reworded is dropped. Any other has a choice that it offers.
pub spec fn is_permitted(blurb: Blurb, choices: [Choice], index: Int) -> Bool {
  opaque
  phrase = blurb.phrases.get(index) else return false
  choice = choices.get(index) else return false
  is_inside_cut = any outer in 0..index {
    choices[outer] != :keep and blurb.phrases[outer].span.contains(phrase.span)
  }

  if is_inside_cut { choice == :drop } else { phrase.offers(choice) }
}

pub spec fn says_some_of(blurb: Blurb, choices: [Choice], span: Span) -> Bool {
  said_before(blurb, choices, span.from).size < said_before(blurb, choices, span.to).size
}

pub spec fn obeys(blurb: Blurb, choices: [Choice], terms: Terms) -> Bool {
  (every link in terms.links { obeys_link(blurb, choices, link) })
    and every pin in terms.pins { obeys_pin(blurb, choices, pin) }
}

// Where a link's phrase is shown, or its wording if it has one, the phrase that it needs is too.
pub spec fn obeys_link(blurb: Blurb, choices: [Choice], link: Link) -> Bool {
  choice = choice_for(blurb, choices, link.phrase) else return true
  applies = if link.wording is some(index) { choice == :shorten(index) } else { choice != :drop }
  not applies or choice_for(blurb, choices, link.needed) != some(Choice.drop)
}

// A combination drops whatever is inside a phrase that isn't kept. So any pin but Dropped keeps the
// phrases round it, and Dropped is met if one of those is cut.
pub spec fn obeys_pin(blurb: Blurb, choices: [Choice], pin: Pin) -> Bool {
  choice = choice_for(blurb, choices, pin.phrase) else return true
  match choice {
    :keep => pin.setting is :shown | :kept
    :shorten(index) => pin.setting == :shown or pin.setting == :wording(index)
    :drop => pin.setting == :dropped
  }
}

// It's none if no phrase has just those words.
pub spec fn choice_for(blurb: Blurb, choices: [Choice], span: Span) -> Choice? {
  choices.get(try blurb.phrases.find_where(phrase => phrase.span == span))
}

// The pieces are the words that these choices leave, as they're mended.
pub spec fn reads_as(blurb: Blurb, choices: [Choice], pieces: [Piece]) -> Bool {
  opaque

  claim if result { choices.size == blurb.phrases.size }

  choices.size == blurb.phrases.size
    and pieces.map(piece => piece.token) == said_before(blurb, choices, blurb.words.size)
    and mending.is_mended(blurb, pieces)
}

// The points that the first `count` phrases earn.
pub spec fn worth(blurb: Blurb, choices: [Choice], count: Int) -> Int {
  phrase = blurb.phrases.get(count - 1) else return 0
  choice = choices.get(count - 1) else return 0
  worth(blurb, choices, count - 1) + earned(blurb, phrase, choice)
}

pub spec fn earned(blurb: Blurb, phrase: Phrase, choice: Choice) -> Int {
  opaque
  if choice == :drop { return 0 }
  if blurb.points(phrase, choice) returns _ { blurb.points(phrase, choice) } else { 0 }
}
