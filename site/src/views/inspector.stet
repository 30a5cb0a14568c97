// The panel in which one phrase is rated and reworded.
import icons { Icon }
import ../rules/excerpt { excerpt }
import ../rules/phrase { Importance, JoinMark, Phrase, Span }
import ../state/desk
import ../state/marking
import ../state/previews
import ./ends { Ends }
import ./links { Links }
import ./pins { Pins }
import ./wordings { Wordings }

pub view Inspector() {
  <aside id="inspector" class="panel" aria-label="Phrase" tabindex="-1">
    match marking.current {
      some(phrase) => <PhraseForm phrase={phrase}/>
      none => <Guide/>
    }
  </aside>
}

view Guide() {
  <h2>"Write it once. Each screen takes the best of it that fits."</h2>
  <ol>
    <li><b>"Write"</b>" the fullest version of the description."</li>
    <li><b>"Select"</b>" words that a small screen could lose or shorten. Phrases can nest."</li>
    <li><b>"Rate"</b>" each phrase. Commas and capitals are mended round whatever is dropped."</li>
  </ol>
  <p class="try">"Try clicking an underlined phrase, or dragging the edge of a box above."</p>
}

view PhraseForm(phrase: Phrase) {
  <header>
    <h2 class="quote">"“{desk.blurb.quote(phrase.span)}”"</h2>
    <button class="small ghost" on.click={marking.unmark()}>"Unmark"</button>
    if desk.blurb.phrases.last_where(it => it.span.surrounds(phrase.span)) is some(outer) {
      <button class="plain outer" on.click={marking.work_on(outer.span)}>
        "Inside “{desk.blurb.quote(outer.span)}”"
      </button>
    }
  </header>
  <Fates span={phrase.span}/>
  <Stars importance={phrase.importance}/>
  <div class="extent">
    <label>
      <input
        type="checkbox"
        role="switch"
        checked={phrase.is_optional}
        on.change={marking.revise(it => it.is_optional = checked)}
      />
      "May be dropped"
    </label>
    <Ends span={phrase.span}/>
  </div>
  <Wordings phrase={phrase}/>
  <Links phrase={phrase}/>
  <Pins phrase={phrase}/>
  <Join phrase={phrase}/>
}

view Fates(span: Span) {
  <ul class="fates" aria-label="On each screen">
    for preview in previews.all key preview.screen.color {
      fate = preview.fate_of(span)
      <li class="swatch ink-{preview.screen.color.name} fate-{fate.name}">
        "{preview.screen.label()}: {fate.label.lower_ascii()}"
      </li>
    }
  </ul>
}

view Stars(importance: Importance) {
  <div class="stars" role="group" aria-label="Importance">
    for level in Importance.all {
      <button
        class="plain"
        class.lit={level.stars <= importance.stars}
        aria-label={level.stars.with_noun("star", "stars")}
        aria-pressed={level == importance}
        on.click={marking.revise(it => it.importance = level)}
      >
        <Icon name={icons.star}/>
      </button>
    }
    <span class="rating">"{importance.label} · {importance.points} points"</span>
  </div>
}

// Shows how the sentence reads once the phrase is cut, and lets the writer overrule the guess.
view Join(phrase: Phrase) {
  cut = phrase.choices().last() else return

  if cut == :keep {
    <p class="try">"It's required until it has a shorter wording, or may be dropped."</p>
  } else {
    <div class="join">
      <h3>
        if cut == :drop { "Without it" } else { "Shortened" }
      </h3>
      <div class="segmented" role="group" aria-label="Punctuation at the join">
        for mark in JoinMark.all {
          <button
            class="small"
            aria-pressed={mark == phrase.join_mark}
            on.click={marking.revise(it => it.join_mark = mark)}
          >
            {mark.label}
          </button>
        }
      </div>
      <p class="excerpt">{excerpt(desk.blurb, phrase.span, cut)}</p>
    </div>
  }
}
