// The page's keyboard shortcuts.
import widgets/shortcuts
import ../rules/retyping
import ./desk { Direction }
import ./marking

type Action = travel(Direction) | make_optional | make_shortenable

const commands: List<shortcuts.Command<Action>> = [
  shortcuts.Command { id: :travel(:back), label: "Undo", keys: "mod+z" },
  shortcuts.Command { id: :travel(:forward), label: "Redo", keys: "mod+shift+z" },
  shortcuts.Command { id: :travel(:forward), label: "Redo", keys: "mod+y" },
  shortcuts.Command { id: :make_optional, label: "Make optional", keys: "mod+enter" },
  shortcuts.Command {
    id: :make_shortenable,
    label: "Give a shorter wording",
    keys: "mod+shift+enter",
  },
]

var listener = shortcuts.Listener()

pub fn press(event: KeyEvent) {
  match @listener.press(event, commands) {
    some(:travel(direction)) => desk.travel(direction)
    some(:make_optional) => marking.make_optional()
    some(:make_shortenable) => marking.make_shortenable()
    none => {}
  }
}

// The browser's own Undo would bring back the description's words without their phrases.
pub fn press_in_description(event: KeyEvent) {
  pressed = shortcuts.keys_of(event) else return
  some(:travel(direction)) = commands.first_where(it => it.keys == pressed)?.id else return
  event.prevent_default()
  before = copy desk.blurb.text
  desk.travel(direction)
  after = desk.blurb.text
  if after != before {
    Window.place_caret("description", after[..retyping.caret_after(before, after)])
  }
}
