// The two edges of a box that can be dragged.
import page
import extra/panes/divider { Divider }
import ../rules/screen { Screen, least_width, most_lines, most_width }
import ../state/desk

// `scale` is how many of the window's pixels one of the television's takes.
data Grip { screen: Screen, scale: F64 }

pub view Handles(screen: Screen) {
  var grip: Grip? = none

  fn grab() {
    box = page.rect("#box-{screen.color.name}") else return
    @grip = Grip { screen, scale: box.width / F64(screen.width) }
    desk.end_burst()
  }

  fn move_side(distance: Int) {
    held = @grip else return
    desk.set_screen(held.screen.wider_by(F64(distance) / held.scale), burst: :drag)
  }

  fn move_bottom(distance: Int) {
    held = @grip else return
    desk.set_screen(held.screen.taller_by(F64(distance) / held.scale), burst: :drag)
  }

  <Divider
    class="handle side"
    label="Width of {screen.label()}"
    size={screen.width}
    least={least_width}
    most={most_width}
    step={8}
    on.grab={grab()}
    on.move={move_side(value)}
    on.release={@grip = none}
  />

  // A screen is drawn at about half size, so a key's step comes to one line.
  <Divider
    class="handle bottom"
    label="Lines of {screen.label()}"
    is_stacked={true}
    size={screen.lines}
    least={1}
    most={most_lines}
    step={screen.type_size * 7 / 10}
    on.grab={grab()}
    on.move={move_bottom(value)}
    on.release={@grip = none}
  />
}
