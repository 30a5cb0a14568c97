// A place on a television where the description is shown. Sizes are pixels of a 1920 × 1080
// picture.
import ./wrapping { Room }

pub const least_width = 80
pub const most_width = 1800
pub const most_lines = 16
pub const least_type_size = 16
pub const most_type_size = 48
pub const most_characters = 2000
const drag_step = 5.0

// This is a multiple of the type's size.
pub const line_height = 1.4

pub type Width = Int where least_width <= it <= most_width
pub type Lines = Int where 1 <= it <= most_lines
pub type TypeSize = Int where least_type_size <= it <= most_type_size
pub type Limit = Int where 1 <= it <= most_characters

// Each screen has a color of its own, which also serves to tell screens apart in the code.
pub type Color = amber | rose | aqua | lime | violet | coral

// The scenery that's drawn round the box. It's at least `scene_width` wide, and has `margin` to
// spare.
pub table Layout | label: Str | scene_width: Int | margin: Int {
  tile           | "Tile"     | 500              | 100
  banner         | "Banner"   | 1100             | 120
  details        | "Details"  | 1100             | 120
}

pub data Screen {
  key color: Color,
  name: Text,
  layout: Layout,
  width: Width,
  lines: Lines,
  type_size: TypeSize,
  // The most characters that a version may have here, however much room the box has.
  limit: Limit? = none,
}

// The width is rounded down, so that what fits the room fits the box.
pub fn Screen.room(self) -> Room {
  claim result.width * @type_size <= @width * 1000 < (result.width + 1) * @type_size
  claim result.lines == @lines and result.limit == @limit

  Room {
    width: u32(@width * 1000 / @type_size),
    lines: u32(@lines),
    limit: @limit.map(it => u32(it)),
  }
}

// A drag changes only the box, since Undo or another tab may change the limit while it's held.
pub fn Screen.with_box_of(self, other: Screen) -> Screen {
  Screen { ..self, width: other.width, lines: other.lines }
}

// A pointer can't pick out one of the television's pixels, so a dragged edge moves in round steps.
pub fn Screen.wider_by(self, pixels: F64) -> Screen {
  width = F64(@width) + (pixels / drag_step).round() * drag_step
  Screen { ..self, width: width.to_int_clamped(least_width, most_width) }
}

pub fn Screen.taller_by(self, pixels: F64) -> Screen {
  lines = F64(@lines) + pixels / (F64(@type_size) * line_height)
  Screen { ..self, lines: lines.round().to_int_clamped(1, most_lines) }
}

// The limit as its field and the spreadsheet give it.
pub fn Screen.limit_text(self) -> Text {
  claim if @limit is some(limit) { result == "{limit}" } else { result == "" }

  @limit.map(it => "{it}") else ""
}

// The limit that the screen has once this has been entered in its field.
pub fn Screen.limit_after(self, entry: Str) -> Limit? {
  claim match entry.trim().parse_digits(10) {
    some(number) if 1 <= number <= 2000 => result == number
    else => result == if entry.trim() == "" { none } else { @limit }
  }

  // A slip of the finger never lifts a limit.
  claim if @limit is not none and result is none { entry.trim() == "" }

  digits = entry.trim()
  if digits.is_empty() { return none }
  number = digits.parse_digits(10) else return @limit
  Limit.of(number) else @limit
}

pub fn Screen.label(self) -> Text {
  if @name.is_blank() { "Unnamed screen" } else { @name.trim() }
}

pub fn Screen.scene_width(self) -> Int { max(@layout.scene_width, @width + @layout.margin) }

pub table Typeface | label: Str   | families: Literal {
  sans             | "Sans serif" | "Helvetica, Arial, Liberation Sans, sans-serif"
  narrow           | "Condensed"  | "Arial Narrow, Liberation Sans Narrow, sans-serif-condensed, sans-serif"
  wide             | "Wide"       | "Verdana, DejaVu Sans, sans-serif"
  serif            | "Serif"      | "Georgia, Liberation Serif, serif"
}
