// The row of screens along the top of the page.
import ../state/previews { Preview }
import ./scene { Scene }
import ./text_box { TextBox }

pub view Wall() {
  <section class="wall" aria-label="Screens">
    for preview in previews.all key preview.screen.color { <Monitor preview={preview}/> }
  </section>
}

view Monitor(preview: Preview) {
  screen = preview.screen

  <article
    class="monitor ink-{screen.color.name}"
    aria-label={screen.label()}
    style.--scene={screen.scene_width()}
  >
    <header>
      <h2>{screen.label()}</h2>
      <span class="size">"{screen.width} px × {screen.lines.with_noun("line", "lines")}"</span>
    </header>
    <Scene layout={screen.layout}><TextBox preview={preview}/></Scene>
    <footer><Score preview={preview}/></footer>
  </article>
}

view Score(preview: Preview) {
  version = preview.version else return
  full = previews.galley.blurb.full_points()

  <div class="meter">
    <div style.width="{if full == 0 { 100 } else { 100 * version.points / full }}%"></div>
  </div>
  <p class="score">
    <span>
      if full == 0 { "Nothing is optional" } else { "{version.points} of {full} points" }
    </span>
    <span>{version.text().char_count().with_noun("character", "characters")}</span>
  </p>
}
