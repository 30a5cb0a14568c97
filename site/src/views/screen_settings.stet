// The form in which a screen is named and given exact sizes.
import icons { Icon }
import widgets/menus
import ../rules/screen {
  Layout, Screen, least_type_size, least_width, most_lines, most_type_size, most_width,
}
import ../state/desk

pub view ScreenSettings(screen: Screen) {
  <menus.Popover
    id="settings-{screen.color.name}"
    class="icon ghost small"
    aria-label="Set up {screen.label()}"
    data-tip="Name and sizes"
    popup_label="Screen settings"
  >
    view label() { <Icon name={icons.sliders_horizontal}/> }
    <Fields screen={screen}/>
  </menus.Popover>
}

view Fields(screen: Screen) {
  <div class="fields">
    <label class="name">
      "Name"
      <input
        value={screen.name}
        on.input={desk.set_screen(Screen { ..screen, name: value }, burst: :screen_name)}
      />
    </label>
    <label>
      "Scenery"
      <select value={screen.layout} on.change={desk.set_screen(Screen { ..screen, layout: value })}>
        for layout in Layout.all { <option value={layout.name}>{layout.label}</option> }
      </select>
    </label>
    <label>
      "Width (px)"
      <input
        type="number"
        min={least_width}
        max={most_width}
        value={screen.width}
        on.change={desk.set_screen(Screen { ..screen, width: value })}
      />
    </label>
    <label>
      "Lines"
      <input
        type="number"
        min="1"
        max={most_lines}
        value={screen.lines}
        on.change={desk.set_screen(Screen { ..screen, lines: value })}
      />
    </label>
    <label>
      "Type (px)"
      <input
        type="number"
        min={least_type_size}
        max={most_type_size}
        value={screen.type_size}
        on.change={desk.set_screen(Screen { ..screen, type_size: value })}
      />
    </label>
    <small>
      "Sizes are for a 1920 × 1080 picture. A box is {least_width} to {most_width} px wide, with up to "
      "{most_lines} lines of {least_type_size} to {most_type_size} px type."
    </small>
    <button
      class="small"
      disabled={desk.screens.size == 1}
      on.click={desk.change(it => it.remove_screen(screen.color))}
    >
      <Icon name={icons.trash_2}/>"Remove this screen"
    </button>
  </div>
}
