// Finds the most valuable route through a graph of versions whose words fit in a box.
//
// There are exponentially many routes. But of those that reach the same junction, it only has to
// remember the ones that no other beats on both length and worth, and there are few of those. Under
// a limit, a route is only as short as another if it also has no more characters.
import ./wrapping { Cursor, Extent, Room, flowed }

// A way from one junction to another, which adds some words and earns some points.
pub data Step { from: Size, to: Size, words: List<Extent>, points: u8 }

// Claims go over this, so as to cover a route of any length.
pub spec data AnyRoute { route: List<Size> }

// A route is a list of indexes of steps, which begins at junction 0.
pub spec fn is_route(steps: [Step], route: [Size], end: Int) -> Bool {
  last = route.last() else return end == 0
  last < steps.size
    and steps[last].to == end
    and is_route(steps, route[..route.size - 1], steps[last].from)
}

pub spec fn points_of(steps: [Step], route: [Size]) -> Int {
  claim result >= 0

  last = route.last() else return 0
  step = steps.get(last) else return 0
  points_of(steps, route[..route.size - 1]) + step.points
}

pub proof fn points_add_up(steps: [Step], route: [Size], end: Int) {
  require is_route(steps, route, end)
  claim every index in route { index < steps.size }
  claim points_of(steps, route) == route.sum(index => Int(steps[index].points))

  if route.last() is some(last) {
    points_add_up(steps, route[..route.size - 1], steps[last].from)
  }
}

pub spec fn cursor_after(room: Room, steps: [Step], route: [Size]) -> Cursor {
  last = route.last() else return Cursor {}
  step = steps.get(last) else return Cursor {}
  flowed(room, cursor_after(room, steps, route[..route.size - 1]), step.words)
}

pub spec fn is_fitting_route(room: Room, steps: [Step], route: [Size], end: Int) -> Bool {
  is_route(steps, route, end) and room.holds(cursor_after(room, steps, route))
}

// `some_steps` is true at the index of each step that it includes.
pub spec fn takes_any(route: [Size], some_steps: [Bool]) -> Bool {
  any index in route { some_steps.get(index) == true }
}

// Steps go forward, and are listed by the junction that they leave.
pub fn is_sorted(steps: [Step]) -> Bool {
  claim if result {
    every later in 0..steps.size {
      every earlier in 0..=later { steps[earlier].from <= steps[later].from < steps[later].to }
    }
  }

  for index, step in steps {
    if step.to <= step.from or (index > 0 and step.from < steps[index - 1].from) { return false }
  }

  true
}

data Arrival { route: List<Size> = [], cursor: Cursor = Cursor {}, points: Size = 0 }

pub fn best_route(room: Room, steps: [Step], goal: Size, barred: [Bool] = []) -> List<Size>? {
  require is_sorted(steps) and steps.all(step => step.to <= goal)
  claim if result is some(best) {
    is_fitting_route(room, steps, best, goal) and not takes_any(best, barred)
  }

  claim every rival: AnyRoute {
    if is_fitting_route(room, steps, rival.route, goal) and not takes_any(rival.route, barred) {
      result is some(best) and points_of(steps, rival.route) <= points_of(steps, best)
    }
  }

  var arrivals = List.filled(goal + 1, List<Arrival>())
  arrivals[0].push(Arrival {})
  for index, step in steps {
    invariant every junction in 0..=goal {
      are_real(room, steps, barred, arrivals[junction], junction)
    }

    // No route over the steps so far has been forgotten, unless one as good is remembered.
    invariant matches_routes_before(room, steps, barred, arrivals, index)

    spec before = arrivals
    onward = take_step(room, steps, barred, index, arrivals[step.from])
    arrivals[step.to] = unbeaten(arrivals[step.to], onward)

    // Once a junction has been left for good, its routes would only fill the memory.
    if steps.get(index - 1) is some(last) and last.from < step.from { arrivals[last.from] = [] }
    prove every it: AnyRoute {
      matches_route(room, steps, barred, arrivals, index + 1, it.route)
    } by {
      step_keeps_match(room, steps, barred, index, before, onward, arrivals, it.route)
    }
  }

  (try arrivals[goal].max_by(arrival => arrival.points)).route
}

spec fn are_real(
  room: Room,
  steps: [Step],
  barred: [Bool],
  arrivals: [Arrival],
  junction: Int,
) -> Bool {
  every arrival in arrivals {
    is_fitting_route(room, steps, arrival.route, junction)
      and not takes_any(arrival.route, barred)
      and arrival.cursor == cursor_after(room, steps, arrival.route)
      and arrival.points == points_of(steps, arrival.route)
  }
}

// Some arrival is at least this short and at least this valuable.
spec fn matches(arrivals: [Arrival], cursor: Cursor, points: Int) -> Bool {
  any arrival in arrivals {
    arrival.cursor.is_no_later_than(cursor) and arrival.points >= points
  }
}

spec fn matches_all(kept: [Arrival], all: [Arrival]) -> Bool {
  every arrival in all { matches(kept, arrival.cursor, arrival.points) }
}

// If the route fits and isn't barred, and its last step is before `limit`, it's matched at the
// junction it reaches, unless the steps have passed that junction.
spec fn matches_route(
  room: Room,
  steps: [Step],
  barred: [Bool],
  arrivals: [List<Arrival>],
  limit: Int,
  route: [Size],
) -> Bool {
  every end in (steps.get(limit - 1)?.from else 0)..arrivals.size {
    if is_fitting_route(room, steps, route, end)
        and not takes_any(route, barred)
        and (route.is_empty() or route[route.size - 1] < limit) {
      matches(arrivals[end], cursor_after(room, steps, route), points_of(steps, route))
    }
  }
}

spec fn matches_routes_before(
  room: Room,
  steps: [Step],
  barred: [Bool],
  arrivals: [List<Arrival>],
  limit: Int,
) -> Bool {
  every it: AnyRoute {
    matches_route(room, steps, barred, arrivals, limit, it.route)
  }
}

spec fn matches_onward(room: Room, step: Step, starts: [Arrival], onward: [Arrival]) -> Bool {
  every start in starts {
    if room.holds(flowed(room, start.cursor, step.words)) {
      matches(onward, flowed(room, start.cursor, step.words), start.points + step.points)
    }
  }
}

fn take_step(
  room: Room,
  steps: [Step],
  barred: [Bool],
  index: Size,
  starts: [Arrival],
) -> List<Arrival> {
  proved require index < steps.size and are_real(room, steps, barred, starts, steps[index].from)
  claim are_real(room, steps, barred, result, steps[index].to)
  claim barred.get(index) == true or matches_onward(room, steps[index], starts, result)

  if barred.get(index) == true { return [] }
  step = steps[index]
  var onward = List<Arrival>()
  for start in starts {
    cursor = room.flow(start.cursor, step.words)
    if room.holds(cursor) {
      onward.push(Arrival {
        route: start.route + [index],
        cursor,
        points: start.points + step.points,
      })
    }
  }

  onward
}

// Going from the most valuable to the least, an arrival is only worth keeping if none before it is
// as short. The last one kept is the shortest, unless characters are counted. Then several may be.
fn unbeaten(known: [Arrival], fresh: [Arrival]) -> List<Arrival> {
  claim every arrival in result { known.has(arrival) or fresh.has(arrival) }
  claim matches_all(result, known) and matches_all(result, fresh)

  ranked = (known + fresh).sorted_by(it => (-it.points, it.cursor.line, it.cursor.x))
  var kept = List<Arrival>(), shortest = List<Cursor>()
  for at, arrival in ranked {
    invariant every other in kept { ranked[..at].has(other) }
    invariant matches_all(kept, ranked[..at])
    invariant every cursor in shortest {
      any other in kept { other.cursor == cursor }
    }

    if kept.last() is some(last) and last.cursor.is_no_later_than(arrival.cursor) { continue }
    if arrival.cursor.characters > 0 {
      if shortest.any(cursor => cursor.is_no_later_than(arrival.cursor)) { continue }
      shortest.retain(cursor => not arrival.cursor.is_no_later_than(cursor))
      shortest.push(arrival.cursor)
    }

    kept.push(arrival)
  }

  kept
}

// Once a step has been taken, the routes that end with it are matched too.
proof fn step_keeps_match(
  room: Room,
  steps: [Step],
  barred: [Bool],
  index: Size,
  before: [List<Arrival>],
  onward: [Arrival],
  after: [List<Arrival>],
  route: List<Size>,
) {
  require is_sorted(steps) and index < steps.size and steps[index].to < before.size
  require after.size == before.size and matches_routes_before(room, steps, barred, before, index)
  require barred.get(index) == true
    or matches_onward(room, steps[index], before[steps[index].from], onward)
  require matches_all(after[steps[index].to], onward)
  require every junction in steps[index].from..before.size {
    matches_all(after[junction], before[junction])
  }

  claim matches_route(room, steps, barred, after, index + 1, route)

  step = steps[index]
  if route.last() == index
      and is_fitting_route(room, steps, route, step.to)
      and not takes_any(route, barred) {
    earlier = route[..route.size - 1]
    cursor = cursor_after(room, steps, earlier)
    wrapping.overflow_is_final(room, cursor, step.words)

    // Some arrival matched the route before its last step, and stays ahead by taking that step too.
    prove matches(before[step.from], cursor, points_of(steps, earlier))
    prove every start in before[step.from] {
      if start.cursor.is_no_later_than(cursor) {
        flowed(room, start.cursor, step.words).is_no_later_than(flowed(room, cursor, step.words))
      }
    } by {
      wrapping.head_start_is_kept(room, start.cursor, cursor, step.words)
    }
  }
}
