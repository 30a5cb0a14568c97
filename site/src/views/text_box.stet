// A screen's box, with its version broken into just the lines that were worked out for it.
import icons { Icon }
import ../rules/highlight
import ../rules/mending { Piece }
import ../rules/screen { line_height }
import ../state/desk
import ../state/marking
import ../state/previews { Preview }
import ./handles { Handles }

pub view TextBox(preview: Preview) {
  screen = preview.screen

  <div
    id="box-{screen.color.name}"
    class="box"
    class.too-small={preview.version is none}
    style.--width={screen.width}
    style.--lines={screen.lines}
    style.--type-size={screen.type_size}
    style.line-height={line_height}
    style.font-family={desk.typeface.families}
  >
    if preview.version is some(version) {
      for number, line in version.lines key number {
        <div class="line"><Words pieces={version.pieces[line.from..line.to]}/></div>
      }
    }
    <Handles key={screen.color} screen={screen}/>
  </div>
  if problem_of(preview) is some(problem) {
    <p class="report" role="alert"><Icon name={icons.triangle_alert}/>{problem}</p>
  }
}

fn problem_of(preview: Preview) -> Text? {
  if preview.has_conflict { return "Its pins conflict, so no size would do." }
  if preview.is_over_limit and preview.screen.limit is some(limit) {
    return "The required text doesn't fit its {limit}-character limit."
  }

  version = preview.version else return "The required text doesn't fit."
  if not version.pieces.is_empty() or preview.spans.is_empty() { return none }
  if preview.terms.pins.is_empty() { return "Nothing fits, so this is blank." }
  "Nothing that its pins allow fits, so this is blank."
}

// The browser rounds up each element's width, so one for every word would overfill the box.
view Words(pieces: [Piece]) {
  line = highlight.stretches_of(pieces, marking.current?.span)

  {line.before}
  if line.inside != "" { <span class="current">{line.inside}</span> }
  {line.after}
}
