// The page's name, and the commands that are about all of the work.
import icons { Icon }
import widgets/menus
import ../rules/screen { Typeface }
import ../state/desk
import ../state/undoing
import ./export_menu { ExportMenu }
import ./program_tabs { ProgramTabs }

pub view TopBar() {
  <header>
    <h1>"One Blurb, "<span>"Many Screens"</span></h1>
    <ProgramTabs/>
    <div class="commands">
      <button
        class="icon ghost"
        aria-label="Undo"
        data-tip="Undo"
        disabled={not desk.can_undo}
        on.click={undoing.travel(:back)}
      >
        <Icon name={icons.undo_2}/>
      </button>
      <button
        class="icon ghost"
        aria-label="Redo"
        data-tip="Redo"
        disabled={not desk.can_redo}
        on.click={undoing.travel(:forward)}
      >
        <Icon name={icons.redo_2}/>
      </button>
      <select
        aria-label="Typeface"
        data-tip="The screens' typeface"
        value={desk.typeface}
        on.change={desk.change(it => it.typeface = value)}
      >
        for typeface in Typeface.all { <option value={typeface.name}>{typeface.label}</option> }
      </select>
      <button
        aria-label="Add a screen"
        disabled={desk.workspace.free_color() is none}
        on.click={await add_screen()}
      >
        <Icon name={icons.tv_minimal}/><span class="wide-only">"Add a screen"</span>
      </button>
      <ExportMenu/>
    </div>
  </header>
}

fn add_screen() {
  color = desk.workspace.free_color() else return
  desk.change(it => it.add_screen())
  await next_draw()
  Window.scroll_into_view("settings-{color.name}")
  menus.open_menu("settings-{color.name}")
}
