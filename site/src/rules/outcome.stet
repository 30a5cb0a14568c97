// What a screen's box comes to: a version to show, or the reason that it has no text.
import ./fitting { Galley, Version }
import ./screen { Limit, Screen }
import ./ties { Terms }

// Why a box has no version. If its pins are in `conflict`, no box could have one. It's `over_limit`
// if it would have one but for that limit.
pub type Problem = conflict | over_limit(Limit) | too_small

// A box is `blank` if its best version drops every word of the description.
pub type Outcome = shown(Version) | blank(Version) | reported(Problem)

pub fn Outcome.new(galley: Galley, screen: Screen, terms: Terms) -> Outcome {
  // So what's proved of fitting, and of conflicts, holds of what the page shows.
  claim if galley.fit(screen.room(), terms) returns found { result.version() == found }
  claim if result is :reported(problem) { (problem == :conflict) == galley.has_conflict(terms) }

  version =
    galley.fit(screen.room(), terms) else return :reported(problem_of(galley, screen, terms))
  is_blank = version.pieces.is_empty() and not galley.blurb.phrases.is_empty()
  if is_blank { :blank(version) } else { :shown(version) }
}

pub fn Outcome.version(self) -> read Version? {
  match self {
    :shown(version) | :blank(version) => version
    :reported(_) => none
  }
}

fn problem_of(galley: Galley, screen: Screen, terms: Terms) -> Problem {
  if galley.has_conflict(terms) { return :conflict }
  limit = screen.limit else return :too_small
  fits_box = galley.can_fit(Screen { ..screen, limit: none }.room(), terms)
  if fits_box { :over_limit(limit) } else { :too_small }
}
