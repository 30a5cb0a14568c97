// The row of screens along the top of the page.
import icons { Icon }
import ../state/handover
import ../state/previews { Preview }
import ./scene { Scene }
import ./screen_settings { ScreenSettings }
import ./text_box { TextBox }
import ./verdict { Verdict }

pub view Wall() {
  <section class="wall" aria-label="Screens">
    for preview in previews.all key preview.screen.color { <Monitor preview={preview}/> }
  </section>
}

view Monitor(preview: Preview) {
  screen = preview.screen

  <article
    class="monitor ink-{screen.color.name}"
    aria-label={screen.label()}
    style.--scene={screen.scene_width()}
  >
    <header>
      <h2>{screen.label()}</h2>
      <span class="size">"{screen.width} px × {screen.lines.with_noun("line", "lines")}"</span>
      <button
        class="icon ghost small"
        aria-label="Copy the text of {screen.label()}"
        data-tip="Copy this version"
        disabled={preview.outcome is :reported(_)}
        on.click={
          if preview.outcome.version() is some(version) { handover.copy_text(version.text()) }
        }
      >
        <Icon name={icons.clipboard}/>
      </button>
      <ScreenSettings screen={screen}/>
    </header>
    <Scene layout={screen.layout}><TextBox preview={preview}/></Scene>
    <Verdict preview={preview}/>
  </article>
}
