// Everything that a writer has made, in the form that's saved.
import json { Json }
import ./blurb { Blurb }
import ./older
import ./phrase { Phrase }
import ./screen { Color, Screen, Typeface }
import ./ties { Ties }

// A phrase is saved by the places of its words. So raise this whenever a text is split into words
// another way, and have `read` renumber the older work.
const current_format = 2

pub type Artwork = lighthouse | orbit | dunes | curtain

pub data Program {
  title: Text = "",
  artwork: Artwork = :curtain,
  text: Text = "",
  phrases: List<Phrase> = [],
  mends_articles: Bool = true,
  ties: Ties = Ties(),
}

pub fn Program.label(self) -> Text {
  if @title.is_blank() { "Untitled" } else { @title.trim() }
}

pub fn Program.blurb(self) -> Blurb {
  claim result.text == @text and result.mends_articles == @mends_articles
  claim every phrase in result.phrases { @phrases.has(phrase) }
  claim every phrase in @phrases {
    result.phrases.has(phrase) or not result.can_mark(phrase.span)
  }

  Blurb(@text, @phrases, @mends_articles)
}

// The screens and the typeface are shared by all the programs. `open` is the one being edited.
pub type Workspace {
  pub readonly programs: List<Program>,
  pub readonly open: Size = 0,
  pub readonly screens: List<Screen>,
  pub typeface: Typeface = :sans,
  format: Int = 1,
}
  claim @open < @programs.size and @screens.size >= 1
  // allow(slow-guard): There are six colors, so it fails by the seventh screen.
  claim every later in 0..@screens.size {
    every earlier in 0..later { @screens[earlier].color != @screens[later].color }
  }

pub Workspace is Json

pub fn Workspace.new(programs: [Program]) -> Workspace {
  require not programs.is_empty()

  screens: List<Screen> = [
    Screen { color: :amber, name: "Tile", layout: :tile, width: 400, lines: 3, type_size: 28 },
    Screen { color: :rose, name: "Banner", layout: :banner, width: 980, lines: 2, type_size: 28 },
    Screen { color: :aqua, name: "Details", layout: :details, width: 780, lines: 6, type_size: 28 },
  ]
  Workspace { programs, screens, format: current_format }
}

// Reads what this page or an older one saved, in the browser or in a file.
pub fn Workspace.read(text: Str) -> Workspace? {
  saved = try json.try_decode<Workspace>(text)
  if saved.format >= current_format { return saved }
  Workspace { ..saved, programs: saved.programs.map(older.renumbered), format: current_format }
}

pub fn Workspace.program(self) -> read Program { @programs[@open] }

// Looking at another program changes none of the work.
pub fn Workspace.is_same_work(self, other: Workspace) -> Bool {
  Workspace { ..self, open: 0 } == Workspace { ..other, open: 0 }
}

pub fn Workspace.open_program(edit self, index: Size) {
  if index < @programs.size { @open = index }
}

pub fn Workspace.add_program(edit self) {
  @programs.push(Program {})
  @open = @programs.size - 1
}

// Removes the open program. If it's the only one, a blank one takes its place.
pub fn Workspace.remove_program(edit self) {
  _ = @programs.remove(@open)
  if @programs.is_empty() { @programs.push(Program {}) }
  @open = min(@open, @programs.size - 1)
}

pub fn Workspace.set_title(edit self, title: Str) { @programs[@open].title = title }

pub fn Workspace.set_artwork(edit self, artwork: Artwork) { @programs[@open].artwork = artwork }

pub fn Workspace.set_mends_articles(edit self, is_on: Bool) {
  @programs[@open].mends_articles = is_on
}

pub fn Workspace.set_description(edit self, blurb: Blurb, ties: Ties) {
  @programs[@open].text = blurb.text
  @programs[@open].phrases = blurb.phrases
  @programs[@open].ties = ties.within(blurb)
}

// Replaces the screen that has the same color.
pub fn Workspace.set_screen(edit self, screen: Screen) {
  if @screens.find_where(it => it.color == screen.color) is some(index) { @screens[index] = screen }
}

pub fn Workspace.free_color(self) -> Color? {
  Color.all.first_where(color => @screens.all(screen => screen.color != color))
}

pub fn Workspace.add_screen(edit self) {
  claim if (old self).free_color() is some(color) { @has_no_pins_on(color) }

  color = @free_color() else return
  name = "Screen {Int(color) + 1}"
  @screens.push(Screen { color, name, layout: :tile, width: 560, lines: 3, type_size: 28 })

  // A file that was edited by hand could have pins for a screen that wasn't there.
  @clear_pins_everywhere(color)
}

pub fn Workspace.remove_screen(edit self, color: Color) {
  claim identical(self, old self) or @has_no_pins_on(color)

  index = @screens.find_where(screen => screen.color == color) else return
  if @screens.size == 1 { return }
  _ = @screens.remove(index)
  @clear_pins_everywhere(color)
}

fn Workspace.clear_pins_everywhere(edit self, screen: Color) {
  for edit program in @programs { program.ties.clear_pins(screen) }
}

spec fn Workspace.has_no_pins_on(self, screen: Color) -> Bool {
  every program in @programs {
    every pin in program.ties.pins { pin.screen != screen }
  }
}
