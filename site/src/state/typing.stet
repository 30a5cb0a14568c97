// Typing and pasting in the description.
import ../rules/edits { Input, selection_between }
import ../rules/retyping { Typing }
import ../rules/screen { Color }
import ./desk { Burst }
import ./marking
import ./notices

var typing = Typing(desk.blurb, desk.ties)

// Where the field's selection starts and ends, in bytes. They're the same if there's only a caret.
var selected_bytes = (0, 0)

task forget_pins {
  restart on desk.screens

  for color in Color.all {
    if desk.screens.all(screen => screen.color != color) { @typing.clear_pins(color) }
  }
}

pub fn select(start: Int, end: Int) {
  if @selected_bytes != (start, end) { stop_typing_over() }
  @selected_bytes = (start, end)
  marking.select(start, end)
}

pub fn retype(text: Str, caret: Int, is_pasted: Bool) {
  // Any other change to the description, such as Undo, ends a run of typing.
  if @typing.blurb != desk.blurb or @typing.ties() != desk.ties {
    @typing = Typing(desk.blurb, desk.ties)
  }

  (start, end) = @selected_bytes
  losses =
    @typing.retype(Input { text, caret, selection: selection_between(start, end), is_pasted })
  notices.announce_freed(losses.freed)
  notices.announce_unpinned(losses.unpinned)

  // A paste that loses a pin is a step of its own, so that Undo brings back just what was there.
  burst = if losses.unpinned.is_empty() { some(Burst.description) } else { none }
  desk.set_description(@typing.blurb, @typing.ties(), burst)

  // The typing has moved the caret, and the writer hasn't.
  @selected_bytes = (caret, caret)
  marking.select(caret, caret)
}

pub fn stop_typing_over() { @typing.interrupt() }
