// Choosing a program, and what there is to say about one besides its description.
import icons { Icon }
import widgets/menus
import widgets/tabs
import widgets/toasts
import ../rules/workspace { Artwork }
import ../state/desk

pub view ProgramTabs() {
  live programs = desk.workspace.programs

  <div class="programs">
    <tabs.Tabs
      id="programs"
      class="strip"
      aria-label="Programs"
      items={List.filled_by(@programs.size, index => Size(index))}
      selected={desk.workspace.open}
      on.select={desk.open_program(value)}
    >
      view label(index) { {@programs.get(index)?.label() else ""} }
    </tabs.Tabs>
    <button class="ghost" aria-label="New program" on.click={add_program()}>
      <Icon name={icons.plus}/>"New"
    </button>
  </div>
}

fn add_program() {
  desk.change(it => it.add_program())
  Window.focus("title")
}

pub view ProgramHeading() {
  <div class="heading">
    <input
      id="title"
      aria-label="Title"
      placeholder="The program's title"
      autocomplete="off"
      value={desk.program.title}
      on.input={desk.change(it => it.set_title(value), burst: :title)}
    />
    <label data-tip="Let “a” become “an” before a new word, and the reverse. It only suits English.">
      <input
        type="checkbox"
        role="switch"
        checked={desk.program.mends_articles}
        on.change={desk.change(it => it.set_mends_articles(checked))}
      />
      "Mend a and an"
    </label>
    <menus.Menu class="icon ghost small" aria-label="Artwork and more">
      view label() { <Icon name={icons.ellipsis}/> }
      for artwork in Artwork.all {
        <menus.RadioItem
          checked={artwork == desk.program.artwork}
          on.click={desk.change(it => it.set_artwork(artwork))}
        >
          "Artwork: {artwork.name}"
        </menus.RadioItem>
      }
      <menus.MenuItem on.click={delete_program()}>"Delete this program"</menus.MenuItem>
    </menus.Menu>
  </div>
}

fn delete_program() {
  toasts.show("Deleted “{desk.program.label()}”. Undo brings it back.")
  desk.change(it => it.remove_program())
}
