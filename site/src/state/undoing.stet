// Undo and Redo, whether they're asked for by a button, a key or the browser's menu.
import ../rules/edits
import ./desk { Direction }
import ./typing

// In the description, the caret is left where the words changed.
pub fn travel(direction: Direction) {
  typing.stop_typing_over()
  before = copy desk.blurb.text
  desk.restore_step(direction)
  after = desk.blurb.text
  if after != before and not Window.find("#description:focus", "id").is_empty() {
    Window.place_caret("description", after[..edits.caret_after(before, after)])
  }
}
