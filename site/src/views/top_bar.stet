// The page's name, and the commands that are about all of the work.
import icons { Icon }
import ../state/desk

pub view TopBar() {
  <header>
    <h1>"One Blurb, "<span>"Many Screens"</span></h1>
    <div class="commands">
      <button
        class="icon ghost"
        aria-label="Undo"
        data-tip="Undo"
        disabled={not desk.can_undo}
        on.click={desk.travel(:back)}
      >
        <Icon name={icons.undo_2}/>
      </button>
      <button
        class="icon ghost"
        aria-label="Redo"
        data-tip="Redo"
        disabled={not desk.can_redo}
        on.click={desk.travel(:forward)}
      >
        <Icon name={icons.redo_2}/>
      </button>
    </div>
  </header>
}
