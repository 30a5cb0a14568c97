// The page's keyboard shortcuts, and the browser's ways to ask for Undo.
import widgets/shortcuts
import ../rules/edits
import ./desk { Direction }
import ./marking

type Action = make_optional | make_shortenable

const commands: List<shortcuts.Command<Action>> = [
  shortcuts.Command { id: :make_optional, label: "Make optional", keys: "mod+enter" },
  shortcuts.Command {
    id: :make_shortenable,
    label: "Give a shorter wording",
    keys: "mod+shift+enter",
  },
]

var listener = shortcuts.Listener()

pub fn press(event: KeyEvent) {
  if direction_of(event) is some(direction) {
    event.prevent_default()
    return travel(direction)
  }

  match @listener.press(event, commands) {
    some(:make_optional) => marking.make_optional()
    some(:make_shortenable) => marking.make_shortenable()
    none => {}
  }
}

// These aren't among the commands, since a listener leaves them to a text field. The browser's own
// Undo then rewrites whichever field was edited last, and knows nothing of phrases.
pub fn direction_of(event: KeyEvent) -> Direction? {
  match try shortcuts.keys_of(event) {
    "mod+z" => :back
    "mod+shift+z" | "mod+y" => :forward
    else => none
  }
}

// The browser has other ways to ask for its own Undo, such as its menus.
pub fn replace_browsers_undo(event: TextEvent) {
  if event.input_type is not "historyUndo" | "historyRedo" { return }
  event.prevent_default()
  travel(if event.input_type == "historyUndo" { :back } else { :forward })
}

// In the description, the caret is left where the words changed.
fn travel(direction: Direction) {
  marking.stop_typing_over()
  before = copy desk.blurb.text
  desk.travel(direction)
  after = desk.blurb.text
  if after != before and not Window.find("#description:focus", "id").is_empty() {
    Window.place_caret("description", after[..edits.caret_after(before, after)])
  }
}
