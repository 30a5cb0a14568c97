// The line under a screen, which scores its version or says how to make room for one.
import ../rules/fitting { Version }
import ../rules/outcome { Problem }
import ../rules/remedies { Offers, Remedy }
import ../rules/screen { Limit, Screen }
import ../rules/ties { Terms }
import ../state/desk
import ../state/previews { Preview }

pub view Verdict(preview: Preview) {
  <footer>
    match preview.outcome {
      :shown(version) | :blank(version) => <Score version={version} limit={preview.screen.limit}/>
      :reported(problem) => <p class="remedies">
        <Advice screen={preview.screen} terms={preview.terms} problem={problem}/>
        if not preview.terms.pins.is_empty() { <ClearPins screen={preview.screen}/> }
      </p>
    }
  </footer>
}

view Score(version: Version, limit: Limit?) {
  count = version.text().char_count()
  full = previews.galley.blurb.full_points()
  percent = if full == 0 { 100 } else { 100 * version.points / full }

  <div class="meter"><div style.width="{percent}%"></div></div>
  <p class="score">
    <span>
      if full == 0 { "No phrases yet" } else { "{version.points} of {full} points" }
    </span>
    <span>
      if limit is some(most) {
        "{count} of {most} characters"
      } else {
        {count.with_noun("character")}
      }
    </span>
  </p>
}

view Advice(screen: Screen, terms: Terms, problem: Problem) {
  live remedy = Remedy(previews.galley, screen, terms, problem)

  match @remedy {
    :any_of(offers) => <OfferButtons screen={screen} offers={offers}/>
    :box_and_limit => "It needs a larger box and a higher limit."
    :fewer_required_words => "Mark more of it as optional."
    :other_pins => {}
  }
}

view OfferButtons(screen: Screen, offers: Offers) {
  fn raise_limit(to: Limit) {
    desk.set_screen(Screen { ..screen, limit: to })
    focus_settings(screen)
  }

  "It needs"
  if offers.lines is some(lines) {
    <button
      class="small"
      aria-label="Give {screen.label()} {lines} lines"
      on.click={desk.set_screen(Screen { ..screen, lines })}
    >
      "{lines} lines"
    </button>
  }
  if offers.lines is not none and offers.width is not none { "or" }
  if offers.width is some(width) {
    <button
      class="small"
      aria-label="Widen {screen.label()} to {width} px"
      on.click={desk.set_screen(Screen { ..screen, width })}
    >
      "{width} px"
    </button>
  }
  if (offers.lines is not none or offers.width is not none) and offers.limit is not none { "or" }
  if offers.limit is some(limit) {
    <button
      class="small"
      aria-label="Allow {screen.label()} {limit} characters"
      on.click={raise_limit(limit)}
    >
      "{limit} characters"
    </button>
  }
}

view ClearPins(screen: Screen) {
  fn clear() {
    desk.change_ties(it => it.clear_pins(screen.color))
    focus_settings(screen)
  }

  <button class="small" aria-label="Clear its pins: {screen.label()}" on.click={clear()}>
    "Clear its pins"
  </button>
}

// The button that was pressed is about to go, and the keys only work while something has the focus.
fn focus_settings(screen: Screen) { Window.focus("settings-{screen.color.name}") }
