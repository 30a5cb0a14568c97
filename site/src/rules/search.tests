fn step(from: Size, widths: [u32], points: u8) -> Step {
  Step { from, to: from + 1, words: widths.map(width => Extent { width, space: 1 }), points }
}

// Three words that may each be left out. The widest is worth the most.
fn three_words() -> List<Step> {
  [
    step(0, [6], 5),
    step(0, [], 0),
    step(1, [4], 3),
    step(1, [], 0),
    step(2, [4], 3),
    step(2, [], 0),
  ]
}

test "two lesser words can beat the most valuable one" {
  expect best_route(Room { width: 9, lines: 1 }, three_words(), 3) == some([1, 2, 4])
  expect best_route(Room { width: 8, lines: 1 }, three_words(), 3) == some([0, 3, 5])
}

test "where the lines break counts, and not just the total width" {
  expect best_route(Room { width: 9, lines: 2 }, three_words(), 3) == some([0, 2, 4])
  expect best_route(Room { width: 5, lines: 9 }, three_words(), 3) == some([1, 2, 4])
}

test "there's no route if a required word doesn't fit" {
  expect best_route(Room { width: 5, lines: 9 }, [step(0, [6], 0)], 1) is none
}
