fn step(from: Size, widths: [u32], points: u8) -> Step {
  Step { from, to: from + 1, words: widths.map(width => Extent { width, space: 1 }), points }
}

// Three words that may each be left out. The widest is worth the most.
fn three_words() -> List<Step> {
  [
    step(0, [6], 5),
    step(0, [], 0),
    step(1, [4], 3),
    step(1, [], 0),
    step(2, [4], 3),
    step(2, [], 0),
  ]
}

test "two lesser words can beat the most valuable one" {
  expect best_route(Room { width: 9, lines: 1 }, three_words(), 3) == some([1, 2, 4])
  expect best_route(Room { width: 8, lines: 1 }, three_words(), 3) == some([0, 3, 5])
}

test "where the lines break counts, and not just the total width" {
  expect best_route(Room { width: 9, lines: 2 }, three_words(), 3) == some([0, 2, 4])
  expect best_route(Room { width: 5, lines: 9 }, three_words(), 3) == some([1, 2, 4])
}

test "a route that's wider and worth less is remembered, if it has fewer characters" {
  steps = [
    Step { from: 0, to: 1, words: [Extent { width: 2, space: 1, characters: 6 }], points: 5 },
    Step { from: 0, to: 1, words: [Extent { width: 6, space: 1, characters: 2 }], points: 4 },
    Step { from: 1, to: 2, words: [Extent { width: 1, space: 1, characters: 1 }], points: 0 },
  ]
  expect best_route(Room { width: 9, lines: 1, limit: 7 }, steps, 2) == some([0, 2])
  expect best_route(Room { width: 9, lines: 1, limit: 6 }, steps, 2) == some([1, 2])
  expect best_route(Room { width: 7, lines: 1, limit: 6 }, steps, 2) is none
}

test "there's no route if a required word doesn't fit" {
  expect best_route(Room { width: 5, lines: 9 }, [step(0, [6], 0)], 1) is none
}
