// A screen's box, with its version broken into just the lines that were worked out for it.
import ../rules/mending { Piece }
import ../rules/screen { line_height }
import ../state/desk
import ../state/marking
import ../state/previews { Preview }
import ./handles { Handles }

pub view TextBox(preview: Preview) {
  screen = preview.screen

  <div
    id="box-{screen.color.name}"
    class="box"
    class.too-small={preview.version is none}
    style.--width={screen.width}
    style.--lines={screen.lines}
    style.--type-size={screen.type_size}
    style.line-height={line_height}
    style.font-family={desk.typeface.families}
  >
    match preview.version {
      some(version) if version.pieces.is_empty() and not preview.spans.is_empty() => <p
        class="report"
        role="alert"
      >
        "Nothing fits, so this is blank."
      </p>
      some(version) => for number, line in version.lines key number {
        <div class="line"><Words pieces={version.pieces[line.from..line.to]}/></div>
      }
      none => <p class="report" role="alert">"The required text doesn't fit."</p>
    }
    <Handles screen={screen}/>
  </div>
}

view Words(pieces: [Piece]) {
  for index, piece in pieces key index {
    space = if piece.closing.is_spaced and index + 1 < pieces.size { " " } else { "" }
    <span class.current={marking.is_in_current(piece.token.span)}>"{piece.text()}{space}"</span>
  }
}
