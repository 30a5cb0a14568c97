// The form in which a screen is named, and given exact sizes and a character limit.
import icons { Icon }
import widgets/menus
import ../rules/screen {
  Layout, Lines, Screen, TypeSize, Width, least_type_size, least_width, most_characters, most_lines,
  most_type_size, most_width,
}
import ../state/desk
import ../state/keys

pub view ScreenSettings(screen: Screen) {
  <menus.Popover
    id="settings-{screen.color.name}"
    class="icon ghost small"
    aria-label="Set up {screen.label()}"
    data-tip="Name, sizes and limit"
    popup_label="Screen settings"
  >
    view label() { <Icon name={icons.sliders_horizontal}/> }
    <Fields key={screen.color} screen={screen}/>
  </menus.Popover>
}

view Fields(screen: Screen) {
  // Each is none while its field doesn't hold a size that's allowed.
  var width: Width? = screen.width
  var lines: Lines? = screen.lines
  var type_size: TypeSize? = screen.type_size

  // This is text, since a number's field can't tell an entry that doesn't read from an empty one.
  var limit = screen.limit_text()

  fn show(shown: Screen) {
    (@width, @lines, @type_size) = (shown.width, shown.lines, shown.type_size)
    @limit = shown.limit_text()
  }

  fn store_entries() {
    entered = Screen {
      ..screen,
      width: @width else screen.width,
      lines: @lines else screen.lines,
      type_size: @type_size else screen.type_size,
      limit: screen.limit_after(@limit),
    }

    desk.set_screen(entered)
    show(entered)
  }

  // Undo first takes back what's typed but not yet entered.
  fn take_back(event: KeyEvent) {
    is_entered = (@width, @lines, @type_size)
        == (some(screen.width), some(screen.lines), some(screen.type_size))
      and @limit == screen.limit_text()
    if is_entered or keys.direction_of(event) != :back { return }
    event.prevent_default()
    event.stop_propagation()
    show(screen)
  }

  task follow_screen {
    restart on screen

    show(screen)
  }

  // A press outside removes the panel before its field can report a change.
  task store_on_close {
    _exit = on_exit(() => store_entries())
    await until false
  }

  <div class="fields" on.keydown.escape={show(screen)} on.keydown={take_back(event)}>
    <label class="name">
      "Name"
      <input
        value={screen.name}
        on.input={desk.set_screen(Screen { ..screen, name: value }, burst: :screen_name)}
      />
    </label>
    <label>
      "Scenery"
      <select value={screen.layout} on.change={desk.set_screen(Screen { ..screen, layout: value })}>
        for layout in Layout.all { <option value={layout.name}>{layout.label}</option> }
      </select>
    </label>
    <label>
      "Width (px)"
      <input
        type="number"
        min={least_width}
        max={most_width}
        value={edit @width}
        on.change={store_entries()}
      />
    </label>
    <label>
      "Lines"
      <input
        type="number"
        min="1"
        max={most_lines}
        value={edit @lines}
        on.change={store_entries()}
      />
    </label>
    <label>
      "Type (px)"
      <input
        type="number"
        min={least_type_size}
        max={most_type_size}
        value={edit @type_size}
        on.change={store_entries()}
      />
    </label>
    <small>
      "Sizes are for a 1920 × 1080 picture. A box is {least_width} to {most_width} px wide, with up to "
      "{most_lines} lines of {least_type_size} to {most_type_size} px type."
    </small>
    <label class="limit">
      "Character limit"
      <input
        inputmode="numeric"
        placeholder="None"
        aria-describedby="limit-hint-{screen.color.name}"
        value={edit @limit}
        on.change={store_entries()}
      />
    </label>
    <small id="limit-hint-{screen.color.name}">
      "From 1 to {most_characters}, counting spaces and marks. Leave it empty for no limit."
    </small>
    <button
      class="small"
      disabled={desk.screens.size == 1}
      on.click={desk.change(it => it.remove_screen(screen.color))}
    >
      <Icon name={icons.trash_2}/>"Remove this screen"
    </button>
  </div>
}
