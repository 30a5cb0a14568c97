// Tells the writer of links and pins that a change takes away. Call these before the change is
// made, while the phrases that they name are still the description's.
import widgets/toasts
import ../rules/phrase { Span }
import ../rules/ties { Link }
import ./desk

pub fn announce_freed(links: [Link]) {
  if links.is_empty() { return }
  names = listed(links.map(link => link.label(desk.blurb)))
  warn("A phrase that was needed is gone, which frees {names}. Undo brings it back.")
}

// Takes the phrase of each pin.
pub fn announce_unpinned(spans: [Span]) {
  if spans.is_empty() { return }
  names = listed(spans.map(span => desk.blurb.name_of(span)))
  if spans.size == 1 {
    warn("A pin has gone, along with {names}. Undo brings it back.")
  } else {
    warn("{spans.size} pins have gone, along with {names}. Undo brings them back.")
  }
}

fn listed(names: [Text]) -> Text { Set.of(names).keys().join(" and ") }

fn warn(message: Str) { toasts.show(message, kind: :warning, duration: 10s) }
