// The fields for a phrase's shorter wordings.
import icons { Icon }
import ../rules/phrase { Phrase }
import ../rules/wording { Wording }
import ../rules/words { trimmed }
import ../state/desk
import ../state/marking

pub view Wordings(phrase: Phrase) {
  <div class="wordings">
    for index in 0..phrase.wordings.size { <WordingField phrase={phrase} index={index}/> }
    <button class="small" on.click={marking.add_wording()}>
      <Icon name={icons.plus}/>"Add a shorter wording"
    </button>
  </div>
}

view WordingField(phrase: Phrase, index: Size) {
  wording = phrase.wordings.get(index) else return

  <div class="input">
    <input
      id="wording-{index}"
      aria-label="Wording {index + 1}"
      placeholder="Say it in fewer words"
      autocomplete="off"
      autocapitalize="off"
      value={wording}
      on.input={marking.reword(index, value)}
    />
    if phrase.allows(:shorten(index)) {
      <span class="worth">"{desk.blurb.points(phrase, :shorten(index))} points"</span>
    }
    <button
      class="icon ghost small"
      aria-label="Remove wording {index + 1}"
      on.click={marking.remove_wording(index)}
    >
      <Icon name={icons.x}/>
    </button>
  </div>
  if Wording(wording).has_stray_ending() {
    <small class="warning">"A period, “!” or “?” at the start of a wording is left out."</small>
  }
  if trimmed(wording).char_count() >= desk.blurb.quote(phrase.span).char_count() {
    <small class="warning">"That's no shorter than the phrase itself."</small>
  }
}
