import sim
import ./wrapping { Extent }

// Step 2n says word n, and step 2n + 1 leaves it out.
fn optional_words(words: [(u32, u8)]) -> List<Step> {
  var steps = List<Step>()
  for from, (width, points) in words {
    steps.push(Step { from, to: from + 1, words: [Extent { width, space: 1 }], points })
    steps.push(Step { from, to: from + 1, words: [], points: 0 })
  }

  steps
}

fn just(step: Int) -> List<Bool> { List.filled_by(step + 1, index => index == step) }

fn best_of_three(barred: [Bool], clashes: [Clash]) -> List<Size>? {
  steps = optional_words([(6, 5), (4, 4), (4, 3)])
  best_route(Room { width: 9, lines: 1 }, steps, 3, barred, clashes)?.route
}

test "a route gives up whichever side of a clash costs less" {
  expect best_of_three([], []) == some([1, 2, 4])
  expect best_of_three([], [Clash { one: just(2), other: just(4) }]) == some([0, 3, 5])
  expect best_of_three(just(0), [Clash { one: just(2), other: just(4) }]) == some([1, 2, 5])
  expect best_of_three(just(0), [Clash { one: just(4), other: just(2) }]) == some([1, 2, 5])
}

test "there's no route if every one is barred or has a clash" {
  expect best_of_three([true, true], []) is none
  expect best_of_three(either(just(3), just(5)), [Clash { one: just(2), other: just(4) }]) is none
}

test "no other route without a clash is worth more" (points: [u8; 7], width: u8) {
  words = points.map(it => (u32(1 + Sim.below(5)), it % 8))
  barred = Sim.below(14)
  pairs = List.filled_by(8, _ => (Sim.below(14), Sim.below(14)))
  var best: Int? = none
  for bits in 0..128 {
    route = List.filled_by(7, word => 2 * word + ((bits >> word) & 1))
    said = route.filter(step => step % 2 == 0).map(step => words[step / 2])
    if route.has(barred) or pairs.any(it => route.has(it.0) and route.has(it.1)) { continue }
    if said.sum(it => Int(it.0) + 1) - 1 > width % 30 { continue }
    best = max(best else 0, said.sum(it => Int(it.1)))
  }

  clashes = pairs.map(it => Clash { one: just(it.0), other: just(it.1) })
  room = Room { width: width % 30, lines: 1 }
  expect best_route(room, optional_words(words), 7, just(barred), clashes)?.points == best
}
