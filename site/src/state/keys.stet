// The page's keyboard shortcuts, and the browser's ways to ask for Undo.
import widgets/shortcuts
import ./desk { Direction }
import ./marking
import ./undoing

type Action = make_optional | make_shortenable

const commands: List<shortcuts.Command<Action>> = [
  shortcuts.Command { id: :make_optional, label: "Make optional", keys: "mod+enter" },
  shortcuts.Command {
    id: :make_shortenable,
    label: "Give a shorter wording",
    keys: "mod+shift+enter",
  },
]

var listener = shortcuts.Listener()

pub fn press(event: KeyEvent) {
  if direction_of(event) is some(direction) {
    event.prevent_default()
    return undoing.travel(direction)
  }

  match @listener.press(event, commands) {
    some(:make_optional) => marking.make_optional()
    some(:make_shortenable) => marking.make_shortenable()
    none => {}
  }
}

// These aren't among the commands, since a listener leaves them to a text field. The browser's own
// Undo then rewrites whichever field was edited last, and knows nothing of phrases.
pub fn direction_of(event: KeyEvent) -> Direction? {
  match try shortcuts.keys_of(event) {
    "mod+z" => :back
    "mod+shift+z" | "mod+y" => :forward
    else => none
  }
}

// The browser has other ways to ask for its own Undo, such as its menus.
pub fn replace_browsers_undo(event: TextEvent) {
  if event.input_type is not "historyUndo" | "historyRedo" { return }
  event.prevent_default()
  undoing.travel(if event.input_type == "historyUndo" { :back } else { :forward })
}
