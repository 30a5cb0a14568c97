// The two edges of a box that can be dragged.
import page
import extra/panes/divider { Divider }
import ../rules/screen { Screen, least_width, most_lines, most_width }
import ../state/desk
import ../state/previews

// `scale` is how many of the window's pixels one of the television's takes.
data Grip { screen: Screen, scale: F64 }

pub view Handles(screen: Screen) {
  var grip: Grip? = none

  fn grab() {
    box = page.rect("#box-{screen.color.name}") else return
    @grip = Grip { screen, scale: box.width / F64(screen.width) }
  }

  fn move_side(distance: Int) {
    held = @grip else return
    previews.drag_to(held.screen.wider_by(F64(distance) / held.scale))
  }

  fn move_bottom(distance: Int) {
    held = @grip else return
    previews.drag_to(held.screen.taller_by(F64(distance) / held.scale))
  }

  // Escape has moved the edge back by now, and so has an interrupted touch.
  fn release() {
    held = @grip.take() else return
    resized = previews.end_drag(screen.color) else return
    if resized != held.screen { desk.set_screen(screen.with_box_of(resized)) }
  }

  // If Undo or another tab removes the screen while it's held, it's never let go.
  task cancel_on_removal {
    _exit = on_exit(() => _ = previews.end_drag(screen.color))
    await until false
  }

  <Divider
    class="handle side"
    label="Width of {screen.label()}"
    size={screen.width}
    least={least_width}
    most={most_width}
    step={8}
    on.grab={grab()}
    on.move={move_side(value)}
    on.release={release()}
  />

  // A screen is drawn at about half size, so a key's step comes to one line.
  <Divider
    class="handle bottom"
    label="Lines of {screen.label()}"
    is_stacked={true}
    size={screen.lines}
    least={1}
    most={most_lines}
    step={screen.type_size * 7 / 10}
    on.grab={grab()}
    on.move={move_bottom(value)}
    on.release={release()}
  />
}
