// The fields that pin a phrase on each screen.
import ../rules/phrase { Phrase }
import ../rules/screen { Screen }
import ../rules/ties { settings_for }
import ../state/desk

pub view Pins(phrase: Phrase) {
  <div class="pins" role="group" aria-label="Pins">
    for screen in desk.screens { <PinField phrase={phrase} screen={screen}/> }
  </div>
}

const automatic = -1

view PinField(phrase: Phrase, screen: Screen) {
  live settings = settings_for(phrase)
  live pinned = desk.ties.terms_for(screen.color).pin_on(phrase.span)
  live chosen: Int = @settings.find_where(setting => @pinned == setting) else automatic

  <label class="ink-{screen.color.name}">
    <span>"Pin on "<b>{screen.label()}</b></span>
    <select
      value={@chosen}
      on.change={desk.change_ties(
        it => it.set_pin(phrase.span, screen.color, @settings.get(value))
      )}
    >
      <option value={automatic}>"Automatic"</option>
      for index, setting in @settings key index {
        <option value={index}>{setting.label(phrase)}</option>
      }
    </select>
  </label>
}
