// The sheet that holds the description, with its tools and the key to its underlines.
import ../rules/outcome { Problem }
import ../state/previews
import ./manuscript { Manuscript }
import ./program_tabs { ProgramHeading }
import ./tools { Tools }

pub view Editor() {
  <section class="panel editor" aria-label="Editor">
    <Tools/>
    <ProgramHeading/>
    <Manuscript/>
    <Key/>
  </section>
}

view Key() {
  <footer>
    <ul aria-label="Underline colors">
      for preview in previews.all key preview.screen.color {
        <li class="swatch ink-{preview.screen.color.name} fate-kept">
          {preview.screen.label()}
          // The screen itself may have been scrolled out of sight.
          if preview.outcome is :reported(problem) {
            <span class="danger">" ({in_brief(problem)})"</span>
          }
        </li>
      }
    </ul>
    <ul class="strokes" aria-label="Underline styles">
      <li class="swatch fate-kept">"kept"</li>
      <li class="swatch fate-shortened">"shortened"</li>
      <li class="swatch fate-dropped">"dropped"</li>
      <li>"Unmarked words are required"</li>
    </ul>
  </footer>
}

fn in_brief(problem: Problem) -> Str {
  match problem {
    :conflict => "pins conflict"
    :over_limit(_) => "over its limit"
    :too_small => "too small"
  }
}
