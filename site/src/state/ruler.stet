// Measures text as the browser will draw it. It's a port so that tests can use widths they know.
import browser
import ../rules/screen { Typeface }

pub port Ruler {
  // Returns each text's width, in thousandths of the type's size.
  measure(texts: [Text], typeface: Typeface) -> List<u32>
}

pub data CanvasRuler {}

pub CanvasRuler is Ruler {
  fn measure(self, texts: [Text], typeface: Typeface) -> List<u32> {
    pen = OffscreenCanvas(1, 1).get_context("2d") else panic("a new canvas has a 2D context")
    pen.font = "1000px {typeface.families}"
    pen.text_rendering = :geometric_precision
    texts.map(text => u32(pen.measure_text(text).width.ceil().to_int_clamped(0, u32.max_value())))
  }
}
