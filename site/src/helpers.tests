import csv
import json
import test_tabs { BrowserTab, css, open_blank_tab, open_tab }
import ./rules/blurb { Blurb }
import ./rules/notation
import ./rules/phrase { Span }
import ./rules/screen { Limit, Screen, Typeface, Width }
import ./rules/ties { Link, Pin, Ties }
import ./rules/workspace { Program, Workspace }
import ./state/ruler { Ruler }

// Every character is half as wide as the type's size, or all of it in the wide typeface. So a line
// of the tile holds 28 characters, one of the banner 70, and one of the details 55.
pub data EvenRuler {}

pub EvenRuler is Ruler {
  fn measure(self, texts: [Text], typeface: Typeface) -> List<u32> {
    texts.map(text => u32(text.char_count() * if typeface == :wide { 1000 } else { 500 }))
  }
}

pub fn lines_on(tab: BrowserTab, screen: Str) -> List<Text> {
  tab.texts(css("article[aria-label='{screen}'] .line"))
}

// The stretches of the description that have one kind of underline in one color.
pub fn underlined(tab: BrowserTab, color: Str, fate: Str) -> List<Text> {
  tab.texts(css(".underline.ink-{color}.fate-{fate}"))
}

// Opens the page, and replaces the sample with a text that has no phrases.
pub fn start_with(text: Str) -> BrowserTab {
  tab = open_tab("/")
  tab.type("Description", "")
  tab.paste("Description", text)
  tab
}

// Selects part of the description with the keyboard.
pub fn select(tab: BrowserTab, part: Str) {
  (before, some(_)) = tab.value("Description").cut_text(part) else panic("the text has that part")
  tab.press_in("Description", "ctrl+home")
  for _ in before.chars { tab.press("right") }
  for _ in part.chars { tab.press("shift+right") }
}

pub data Row {
  program: Text,
  screen: Text,
  width: Int,
  lines: Int,
  fits: Text,
  text: Text,
  limit: Text,
}

Row is csv.Csv {
  program as "Program"
  screen as "Screen"
  width as "Width"
  lines as "Lines"
  fits as "Fits"
  text as "Text"
  limit as "Character limit"
}

fn download(tab: BrowserTab, button: Str) -> Text {
  tab.click("Export")
  tab.click(button)
  tab.press("escape")
  (tab.downloads().last() else panic("it was just downloaded")).body.utf8_lossy()
}

pub fn exported(tab: BrowserTab) -> Text { download(tab, "Download all versions") }

pub fn exported_rows(tab: BrowserTab) -> List<Row> { csv.decode<Row>(exported(tab), ',') }

pub fn workspace_file(tab: BrowserTab) -> Text { download(tab, "Save the workspace") }

pub fn open_file(tab: BrowserTab, contents: Str) {
  tab.add_file("blurbs.json", "application/json", contents.bytes)
  tab.click("Export")
  tab.type(css("input[type=file]"), "blurbs.json")
}

// Takes a tab's work to another browser, in a workspace file.
pub fn open_elsewhere(tab: BrowserTab) -> BrowserTab {
  file = workspace_file(tab)
  office = open_tab("/", browser: "office")
  open_file(office, file)
  office
}

const storage_key = "workspace"

pub fn saved(tab: BrowserTab) -> Text { tab.stored(:local, storage_key) else "" }

pub fn saved_ties(tab: BrowserTab) -> Ties { json.decode<Workspace>(saved(tab)).program().ties }

// A page that's open takes this for another tab's change.
pub fn store(tab: BrowserTab, save: Str) { tab.store(:local, storage_key, save) }

// Opens the page in a browser that has this saved.
pub fn open_save(save: Str) -> BrowserTab {
  tab = open_blank_tab()
  store(tab, save)
  tab.visit("/")
  tab
}

// This is a save as the page wrote it before there were links or pins, with `more` in its program.
pub fn old_save(more: Str = "") -> Text {
  `{"programs":[{"title":"","artwork":"curtain","text":"Go far away.","phrases":[`
    + `{"span":{"from":1,"to":2},"is_optional":true,"wordings":[],"importance":"minor"},`
    + `{"span":{"from":2,"to":3},"is_optional":true,"wordings":[],"importance":"vital"}]`
    + more
    + `}],"open":0,"typeface":"sans","screens":[`
    + `{"color":"amber","name":"Tile","layout":"tile","width":112,"lines":1,"type_size":28}]}`
}

// The description that most of the cases for links and pins start from, and its three phrases.
pub const home = "Mara comes home. [2 Her brother Tom has vanished|Tom is gone]. "
  + "[3 He left a map]. [1 Starring Ann Lee]."

pub const tom = Span { from: 3, to: 8 }
pub const map = Span { from: 8, to: 12 }
pub const cast = Span { from: 12, to: 15 }
pub const map_needs_tom = Link { phrase: map, needed: tom }

pub const brother = "Her brother Tom has vanished"

pub const map_is_freed =
  "A phrase that was needed is gone, which frees “He left a map”. Undo brings it back."

pub const whole_home =
  "Mara comes home. Her brother Tom has vanished. He left a map. Starring Ann Lee."

pub fn program_with(marked: Str, links: [Link] = [], pins: [Pin] = []) -> Program {
  var ties = Ties()
  for link in links { expect ties.add_link(link) }
  for pin in pins { ties.set_pin(pin.phrase, pin.screen, pin.setting) }
  blurb = notation.parse(marked)
  Program { text: blurb.text, phrases: blurb.phrases, ties }
}

// Opens the page on these programs, with one line of this width on each of the three screens.
// Only the tile gets the limit.
pub fn open_programs(programs: [Program], width: Width, limit: Limit? = none) -> BrowserTab {
  var work = Workspace(programs)
  for screen in copy work.screens { work.set_screen(Screen { ..screen, width, lines: 1 }) }
  work.set_screen(Screen { ..work.screens[0], limit })
  open_save(json.encode(work))
}

pub fn quotes(blurb: Blurb) -> List<Text> { blurb.phrases.map(phrase => blurb.quote(phrase.span)) }

// Opens a phrase's panel, from the table.
pub fn inspect(tab: BrowserTab, phrase: Str) { tab.click(css(".ledger .words", text: phrase)) }

pub const map_off_details = Pin { phrase: map, screen: :aqua, setting: :dropped }
pub const without_map = "Mara comes home. Her brother Tom has vanished. Starring Ann Lee."

// Opens the page on `home`, with the map pinned out of a Details box that could hold all of it.
pub fn open_pinned() -> BrowserTab {
  open_programs([program_with(home, pins: [map_off_details])], 1800)
}

pub fn listed_phrases(tab: BrowserTab) -> List<Text> { tab.texts(css(".ledger .words")) }
