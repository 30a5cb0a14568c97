// What each screen shows of the open program.
import ../rules/blurb { Blurb }
import ../rules/fitting { Galley, Version }
import ../rules/screen { Screen }
import ./desk
import ./ruler { Ruler }

// `version` is none if the screen's box can't hold the required text.
pub data Preview { screen: Screen, version: Version? }

pub var galley = measure(desk.blurb)
pub live all = desk.screens.map(screen => Preview { screen, version: @galley.fit(screen.room()) })

// A live value can't use a port, so this keeps the measurements up to date.
task remeasure {
  restart on desk.blurb, desk.typeface

  @galley = measure(desk.blurb)
}

pub fn measure(blurb: Blurb) -> Galley {
  typeface = desk.typeface
  Galley(blurb, texts => Ruler.measure(texts, typeface))
}
