import test_tabs { BrowserTab, css, open_tab }
import ./rules/screen { Typeface }
import ./state/ruler { Ruler }

// Every character is half as wide as the type's size, or all of it in the wide typeface. So a line
// of the tile holds 28 characters, one of the banner 70, and one of the details 55.
pub data EvenRuler {}

pub EvenRuler is Ruler {
  fn measure(self, texts: [Text], typeface: Typeface) -> List<u32> {
    texts.map(text => u32(text.char_count() * if typeface == :wide { 1000 } else { 500 }))
  }
}

pub fn lines_on(tab: BrowserTab, screen: Str) -> List<Text> {
  tab.texts(css("article[aria-label='{screen}'] .line"))
}

// The stretches of the description that have one kind of underline in one color.
pub fn underlined(tab: BrowserTab, color: Str, fate: Str) -> List<Text> {
  tab.texts(css(".underline.ink-{color}.fate-{fate}"))
}

// Opens the page, and replaces the sample with a text that has no phrases.
pub fn start_with(text: Str) -> BrowserTab {
  tab = open_tab("/")
  tab.type("Description", "")
  tab.paste("Description", text)
  tab
}

// Selects part of the description with the keyboard.
pub fn select(tab: BrowserTab, part: Str) {
  (before, some(_)) = tab.value("Description").cut_text(part) else panic("the text has that part")
  tab.press_in("Description", "ctrl+home")
  for _ in before.chars { tab.press("right") }
  for _ in part.chars { tab.press("shift+right") }
}
