// Finds the most valuable route when some steps can't be taken together.
//
// The search alone knows nothing of that, so it may find a route that takes both sides of a clash.
// Any route that doesn't has to do without one side or the other, so both are tried. No clash comes
// up twice on the way down, which makes at most 511 searches for eight of them, and usually a few.
import ./search { AnyRoute, Step, is_fitting_route, points_of, takes_any }
import ./wrapping { Room }

// A route may take steps from either side, but not from both.
pub data Clash { one: List<Bool>, other: List<Bool> }

fn Clash.is_in(self, route: [Size]) -> Bool {
  claim result == (takes_any(route, @one) and takes_any(route, @other))

  route.any(index => @one.get(index) == true) and route.any(index => @other.get(index) == true)
}

pub spec fn is_clear(route: [Size], barred: [Bool], clashes: [Clash]) -> Bool {
  not takes_any(route, barred) and every clash in clashes {
    not (takes_any(route, clash.one) and takes_any(route, clash.other))
  }
}

pub data Found { route: List<Size>, points: Int }

// It only looks for a route that has at least `least` points.
pub fn best_route(
  room: Room,
  steps: [Step],
  goal: Size,
  barred: [Bool],
  clashes: [Clash],
  least: Int = 0,
) -> Found? {
  claim if result is some(best) {
    is_fitting_route(room, steps, best.route, goal)
      and is_clear(best.route, barred, clashes)
      and least <= best.points
      and best.points == points_of(steps, best.route)
  }

  claim every rival: AnyRoute {
    if is_fitting_route(room, steps, rival.route, goal)
        and is_clear(rival.route, barred, clashes)
        and least <= points_of(steps, rival.route) {
      result is some(best) and points_of(steps, rival.route) <= best.points
    }
  }

  route = try search.best_route(room, steps, goal, barred)
  points = route.sum(index => Int(steps[index].points))
  proof search.points_add_up(steps, route, goal)
  if points < least { return none }
  clash = clashes.first_where(it => it.is_in(route)) else return Found { route, points }

  first = best_route(room, steps, goal, either(barred, clash.one), clashes, least)
  if first?.points == points { return first }
  to_win = first.map(it => it.points + 1) else least
  best_route(room, steps, goal, either(barred, clash.other), clashes, to_win) else first
}

// The steps that are in either.
pub fn either(one: [Bool], other: [Bool]) -> List<Bool> {
  claim every it: AnyRoute {
    takes_any(it.route, result) == (takes_any(it.route, one) or takes_any(it.route, other))
  }

  List.filled_by(max(one.size, other.size), at => one.get(at) == true or other.get(at) == true)
}
