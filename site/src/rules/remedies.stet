// What would make a box big enough for the required text.
import ./fitting { Galley }
import ./screen { Lines, Screen, Width, most_lines, most_width }

// Returns none if no number of lines would do, as when one word is wider than the box.
pub fn lines_needed(galley: Galley, screen: Screen) -> Lines? {
  least_that(screen.lines, most_lines, lines => galley.can_fit(Screen { ..screen, lines }.room()))
}

pub fn width_needed(galley: Galley, screen: Screen) -> Width? {
  least_that(screen.width, most_width, width => galley.can_fit(Screen { ..screen, width }.room()))
}

// A binary search, which relies on a larger box holding whatever a smaller one does.
fn least_that(least: Int, most: Int, is_enough: fn(Int) -> Bool) -> Int? {
  if not is_enough(most) { return none }
  var low = least, high = most
  while low < high {
    middle = (low + high) / 2
    if is_enough(middle) { high = middle } else { low = middle + 1 }
  }

  low
}
