// A screen's box, with its version broken into just the lines that were worked out for it.
import icons { Icon }
import ../rules/highlight
import ../rules/mending { Piece }
import ../rules/screen { line_height }
import ../state/desk
import ../state/marking
import ../state/previews { Preview }
import ./handles { Handles }

pub view TextBox(preview: Preview) {
  screen = preview.screen

  <div
    id="box-{screen.color.name}"
    class="box"
    class.too-small={preview.outcome is :reported(_)}
    style.--width={screen.width}
    style.--lines={screen.lines}
    style.--type-size={screen.type_size}
    style.line-height={line_height}
    style.font-family={desk.typeface.families}
  >
    if preview.outcome.version() is some(version) {
      for number, line in version.lines key number {
        <div class="line"><Words pieces={version.pieces[line.from..line.to]}/></div>
      }
    }
    <Handles key={screen.color} screen={screen}/>
  </div>
  if report_on(preview) is some(report) {
    <p class="report" role="alert"><Icon name={icons.triangle_alert}/>{report}</p>
  }
}

fn report_on(preview: Preview) -> Text? {
  match preview.outcome {
    :shown(_) => none
    :blank(_) if preview.terms.pins.is_empty() => "Nothing fits, so this is blank."
    :blank(_) => "Nothing that its pins allow fits, so this is blank."
    :reported(:conflict) => "Its pins conflict, so no size would do."
    :reported(:over_limit(limit)) => "The required text doesn't fit its {limit}-character limit."
    :reported(:too_small) => "The required text doesn't fit."
  }
}

// The browser rounds up each element's width, so one for every word would overfill the box.
view Words(pieces: [Piece]) {
  line = highlight.stretches_of(pieces, marking.current?.span)

  {line.before}
  if line.inside != "" { <span class="current">{line.inside}</span> }
  {line.after}
}
