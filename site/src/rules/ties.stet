// The links and pins that tie down which of a description's phrases a version may show.
import ./phrase { Choice, Span }
import ./screen { Color }

// What a pin or a link may ask of a phrase.
pub type Setting = shown | kept | wording(Size) | dropped

// A phrase counts as dropped when one round it is dropped or shortened.
pub fn Setting.is_met_by(self, choice: Choice) -> Bool {
  match self {
    :shown => choice != :drop
    :kept => choice == :keep
    :wording(index) => choice == :shorten(index)
    :dropped => choice == :drop
  }
}

// `phrase` is shown only where `needed` is. With a `wording`, that limits only that one.
pub data Link { phrase: Span, wording: Size? = none, needed: Span } where phrase != needed

// What a version does with the link's phrase when it has to show the needed one.
pub fn Link.trigger(self) -> Setting {
  if @wording is some(index) { :wording(index) } else { :shown }
}

pub data Pin { phrase: Span, screen: Color, setting: Setting }

// All that one screen's version has to obey.
pub data Terms { links: List<Link> = [], pins: List<Pin> = [] }
