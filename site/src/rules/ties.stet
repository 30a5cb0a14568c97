// The links and pins that tie down which of a description's phrases a version may show.
import json { Json }
import ./blurb { Blurb }
import ./phrase { Choice, Phrase, Span }
import ./screen { Color }

pub const most_links = 8

// What a pin or a link may ask of a phrase.
pub type Setting = shown | kept | wording(Size) | dropped

// A phrase counts as dropped when one round it is dropped or shortened.
pub fn Setting.is_met_by(self, choice: Choice) -> Bool {
  match self {
    :shown => choice != :drop
    :kept => choice == :keep
    :wording(index) => choice == :shorten(index)
    :dropped => choice == :drop
  }
}

pub fn Setting.label(self, phrase: Phrase) -> Text {
  match self {
    :shown => "Shown"
    :kept => "Kept"
    :wording(index) => phrase.quote_wording(index)
    :dropped => "Dropped"
  }
}

// What a phrase can be pinned to. That includes a wording that's still blank.
pub fn settings_for(phrase: Phrase) -> List<Setting> {
  claim every setting: Setting { result.has(setting) == is_offered(phrase, setting) }

  var settings: List<Setting> = [:shown, :kept]
  settings.extend(List.filled_by(phrase.wordings.size, index => Setting.wording(index)))
  if phrase.is_optional { settings.push(:dropped) }
  settings
}

spec fn is_offered(phrase: Phrase, setting: Setting) -> Bool {
  match setting {
    :shown | :kept => true
    :wording(index) => index < phrase.wordings.size
    :dropped => phrase.is_optional
  }
}

// `phrase` is shown only where `needed` is. With a `wording`, that limits only that one.
pub data Link { phrase: Span, wording: Size? = none, needed: Span } where phrase != needed

// What a version does with the link's phrase when it has to show the needed one.
pub fn Link.trigger(self) -> Setting {
  if @wording is some(index) { :wording(index) } else { :shown }
}

// Names the phrase or the wording that has the need.
pub fn Link.label(self, blurb: Blurb) -> Text {
  name = blurb.name_of(@phrase)
  index = @wording else return name
  phrase = blurb.phrase_at(@phrase) else panic("a link goes when its phrase does")
  "{phrase.quote_wording(index)} (for {name})"
}

pub data Pin { phrase: Span, screen: Color, setting: Setting }

// All that one screen's version has to obey.
pub data Terms { links: List<Link> = [], pins: List<Pin> = [] }

pub fn Terms.pin_on(self, phrase: Span) -> Setting? {
  @pins.first_where(pin => pin.phrase == phrase)?.setting
}

// A description's links, and its pins on all the screens. They're kept apart from the blurb, so
// nothing that's measured can depend on another screen's pins.
pub type Ties { pub readonly links: List<Link> = [], pub readonly pins: List<Pin> = [] }
  claim @links.size <= most_links

pub Ties is Json

pub fn Ties.new() -> Ties { Ties {} }

pub fn Ties.terms_for(self, screen: Color) -> Terms {
  claim result.links == @links
  claim every pin: Pin {
    result.pins.has(pin) == (@pins.has(pin) and pin.screen == screen)
  }

  Terms { links: @links, pins: @pins.filter(pin => pin.screen == screen) }
}

// Returns false if it would be one too many.
pub fn Ties.add_link(edit self, link: Link) -> Bool {
  claim result == ((old @links).has(link) or old @links.size < 8)
  claim if result { @links.has(link) } else { identical(self, old self) }
  claim every other: Link {
    other == link or @links.has(other) == (old @links).has(other)
  }

  claim @pins == old @pins

  if @links.has(link) { return true }
  if @links.size == most_links { return false }
  @links.push(link)
  true
}

pub fn Ties.remove_link(edit self, link: Link) {
  claim every other: Link {
    @links.has(other) == ((old @links).has(other) and other != link)
  }

  claim @pins == old @pins

  @links.retain(other => other != link)
}

// With no setting, the phrase goes back to Automatic on that screen.
pub fn Ties.set_pin(edit self, phrase: Span, screen: Color, setting: Setting?) {
  claim every pin: Pin {
    is_replaced = pin.phrase == phrase and pin.screen == screen
    @pins.has(pin) == if is_replaced { setting == pin.setting } else { (old @pins).has(pin) }
  }

  // Every other screen is fitted to just what it was before, so its version stays the same.
  claim every other: Color {
    other == screen or @terms_for(other) == (old self).terms_for(other)
  }

  @remove_pins(screen, only: phrase)
  if setting is some(chosen) { @pins.push(Pin { phrase, screen, setting: chosen }) }
}

pub fn Ties.clear_pins(edit self, screen: Color) {
  claim every pin: Pin {
    @pins.has(pin) == ((old @pins).has(pin) and pin.screen != screen)
  }

  claim every other: Color {
    other == screen or @terms_for(other) == (old self).terms_for(other)
  }

  @remove_pins(screen, only: none)
}

fn Ties.remove_pins(edit self, screen: Color, only: Span?) {
  claim @links == old @links
  claim every pin: Pin {
    @pins.has(pin) == ((old @pins).has(pin) and not pin.is_at(screen, only))
  }

  claim every other: Color {
    other == screen
      or @pins.filter(it => it.screen == other) == (old @pins).filter(it => it.screen == other)
  } by {
    other_screens_keep_their_pins(old @pins, screen, only, other)
  }

  @pins.retain(pin => not pin.is_at(screen, only))
}

fn Pin.is_at(self, screen: Color, only: Span?) -> Bool {
  @screen == screen and (only is none or only == @phrase)
}

proof fn other_screens_keep_their_pins(pins: [Pin], screen: Color, only: Span?, other: Color) {
  spec left = pins.filter(pin => not pin.is_at(screen, only))
  claim other == screen
    or left.filter(it => it.screen == other) == pins.filter(it => it.screen == other)

  if pins.size > 0 {
    other_screens_keep_their_pins(pins[..pins.size - 1], screen, only, other)
  }
}

// `new_span` says where each phrase now is, or that it has gone.
pub fn Ties.moved(self, new_span: fn(Span) -> Span?) -> Ties {
  Ties {
    links: @links.filter_map(it => Link {
      ..it,
      phrase: try new_span(it.phrase),
      needed: try new_span(it.needed),
    }),
    pins: @pins.filter_map(it => Pin { ..it, phrase: try new_span(it.phrase) }),
  }
}

// Just the links that have lost what they needed, though their own phrase is still there.
pub fn Ties.freed(self, has_gone: fn(Span) -> Bool) -> Ties {
  Ties { links: @links.filter(link => has_gone(link.needed) and not has_gone(link.phrase)) }
}

// A removed wording's links and pins go, and those of the later wordings move up with them.
pub fn Ties.remove_wording(edit self, phrase: Span, removed: Size) {
  @links.retain(link => link.phrase != phrase or link.wording != removed)
  for edit link in @links {
    if link.phrase == phrase and link.wording is some(index) and index > removed {
      link.wording = index - 1
    }
  }

  @pins.retain(pin => pin.phrase != phrase or pin.setting != :wording(removed))
  for edit pin in @pins {
    if pin.phrase == phrase and pin.setting is :wording(index) and index > removed {
      pin.setting = :wording(index - 1)
    }
  }
}

// Leaves out those whose phrase or wording has gone, and Dropped pins that are no longer offered.
pub fn Ties.within(self, blurb: Blurb) -> Ties {
  claim every link: Link {
    result.links.has(link)
      == (@links.has(link)
        and has_setting(blurb, link.phrase, link.trigger())
        and has_setting(blurb, link.needed, :shown))
  }

  claim every pin: Pin {
    result.pins.has(pin) == (@pins.has(pin) and has_setting(blurb, pin.phrase, pin.setting))
  }

  Ties {
    links: @links.filter(
      it => has_setting(blurb, it.phrase, it.trigger()) and has_setting(blurb, it.needed, :shown)
    ),
    pins: @pins.filter(it => has_setting(blurb, it.phrase, it.setting)),
  }
}

fn has_setting(blurb: Blurb, span: Span, setting: Setting) -> Bool {
  claim result
    == any phrase in blurb.phrases { phrase.span == span and is_offered(phrase, setting) }

  blurb.phrase_at(span) is some(phrase) and settings_for(phrase).has(setting)
}
