// What would make a box big enough, or its limit high enough, for a version that obeys its terms.
import ./fitting { Galley }
import ./outcome { Problem }
import ./screen { Limit, Lines, Screen, Width, most_characters, most_lines, most_width }
import ./ties { Terms }

// The least lines, width and limit that would each do alone.
pub data Offers { lines: Lines?, width: Width?, limit: Limit? }

// What a reported box asks for.
pub type Remedy = any_of(Offers) | box_and_limit | fewer_required_words | other_pins

// This takes many searches, so it's not part of an `Outcome`, which every screen gets again
// whenever one is dragged.
pub fn Remedy.new(galley: Galley, screen: Screen, terms: Terms, problem: Problem) -> Remedy {
  if problem == :conflict { return :other_pins }
  lines = lines_needed(galley, screen, terms)
  width = width_needed(galley, screen, terms)
  limit = limit_needed(galley, screen, terms)
  if (lines, width, limit) is not (none, none, none) {
    return :any_of(Offers { lines, width, limit })
  }

  if needs_both(galley, screen, terms) { :box_and_limit } else { :fewer_required_words }
}

// Returns none if no number of lines would do, as when one word is wider than the box.
fn lines_needed(galley: Galley, screen: Screen, terms: Terms) -> Lines? {
  claim if result is some(lines) { galley.can_fit(Screen { ..screen, lines }.room(), terms) }
  claim every lines in screen.lines..=most_lines {
    if galley.can_show_any(Screen { ..screen, lines }.room(), terms) {
      result is some(least) and least <= lines
    }
  }

  least_that(
    screen.lines,
    most_lines,
    lines => galley.can_fit(Screen { ..screen, lines }.room(), terms),
  )
}

fn width_needed(galley: Galley, screen: Screen, terms: Terms) -> Width? {
  claim if result is some(width) { galley.can_fit(Screen { ..screen, width }.room(), terms) }
  claim every width in screen.width..=most_width {
    if galley.can_show_any(Screen { ..screen, width }.room(), terms) {
      result is some(least) and least <= width
    }
  }

  least_that(
    screen.width,
    most_width,
    width => galley.can_fit(Screen { ..screen, width }.room(), terms),
  )
}

// Returns none if the screen has no limit, or none that it could have would do in this box.
fn limit_needed(galley: Galley, screen: Screen, terms: Terms) -> Limit? {
  claim if result is some(limit) { galley.can_fit(Screen { ..screen, limit }.room(), terms) }
  claim if screen.limit is some(now) {
    every limit in now..=2000 {
      if galley.can_show_any(Screen { ..screen, limit }.room(), terms) {
        result is some(least) and least <= limit
      }
    }
  }

  least_that(
    try screen.limit,
    most_characters,
    limit => galley.can_fit(Screen { ..screen, limit }.room(), terms),
  )
}

// Whether a larger box and a higher limit would do together, though neither would alone.
fn needs_both(galley: Galley, screen: Screen, terms: Terms) -> Bool {
  largest = Screen { ..screen, width: most_width, lines: most_lines }
  screen.limit is not none
    and galley.can_fit(Screen { ..largest, limit: most_characters }.room(), terms)
    and not galley.can_fit(largest.room(), terms)
    and not galley.can_fit(Screen { ..screen, limit: most_characters }.room(), terms)
}

// A binary search, which relies on a larger room holding whatever a smaller one does.
fn least_that(least: Int, most: Int, is_enough: fn(Int) -> Bool) -> Int? {
  require least <= most
  claim match result {
    some(found) => is_enough(found) and (found <= least or not is_enough(found - 1))
    none => not is_enough(most)
  }

  if not is_enough(most) { return none }
  var low = least, high = most
  while low < high {
    invariant least <= low <= high <= most and is_enough(high)
    invariant low == least or not is_enough(low - 1)

    middle = (low + high) / 2
    if is_enough(middle) { high = middle } else { low = middle + 1 }
  }

  low
}
