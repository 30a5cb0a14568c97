// Wraps measured words into lines. Every width here is in thousandths of the type's size.
part proofs/flowing

// A word's width, and the width of the space after it. `characters` and `blanks` count the same
// two.
pub data Extent { width: u32, space: u32, characters: u32 = 0, blanks: u32 = 0 }

// `limit` is the most characters that the words may have, over all their lines.
pub data Room { width: u32, lines: u32, limit: u32? = none } where lines >= 1

// Where the next word would go. Lines count from 0. Characters are only counted in a room that has
// a limit, so that in any other they can't tell two versions apart.
pub data Cursor { line: u32 = 0, x: Size = 0, characters: Size = 0 }

pub fn Cursor.is_no_later_than(self, other: Cursor) -> Bool {
  (@line < other.line or (@line == other.line and @x <= other.x))
    and @characters <= other.characters
}

pub fn Room.holds(self, cursor: Cursor) -> Bool { cursor.line < @lines }

pub spec fn Room.allows(self, characters: Int) -> Bool {
  if @limit is some(limit) { characters <= limit } else { true }
}

pub spec fn Room.is_within(self, other: Room) -> Bool {
  @width <= other.width
    and @lines <= other.lines
    and (other.limit is none or (@limit is some(limit) and other.allows(limit)))
}

// The blanks after the last word aren't part of the text.
pub spec fn characters_of(words: [Extent]) -> Int {
  last = words.last() else return 0
  words[..words.size - 1].sum(it => it.characters + it.blanks) + last.characters
}

// Once a word hasn't fitted, the cursor stays just below the last line.
pub fn Room.place(self, cursor: Cursor, word: Extent) -> Cursor {
  var characters: Size = 0
  if @limit is some(limit) {
    if cursor.characters + word.characters > limit { return Cursor { line: @lines } }
    characters = cursor.characters + word.characters + word.blanks
  }

  advance: Int = word.width + word.space
  if @holds(cursor) and cursor.x + word.width <= @width {
    Cursor { line: cursor.line, x: cursor.x + advance, characters }
  } else if cursor.line < @lines - 1 and word.width <= @width {
    Cursor { line: cursor.line + 1, x: advance, characters }
  } else {
    Cursor { line: @lines }
  }
}

pub spec fn flowed(room: Room, start: Cursor, words: [Extent]) -> Cursor {
  last = words.last() else return start
  room.place(flowed(room, start, words[..words.size - 1]), last)
}

pub fn Room.flow(self, start: Cursor, words: [Extent]) -> Cursor {
  claim result == flowed(self, start, words)

  var cursor = start
  for word in words { cursor = @place(cursor, word) }
  cursor
}

// Words that start earlier never end later. That's why the search can forget a version that's
// both longer and worth less than another.
pub proof fn head_start_is_kept(room: Room, early: Cursor, late: Cursor, words: [Extent]) {
  require early.is_no_later_than(late)
  claim if room.holds(flowed(room, late, words)) {
    flowed(room, early, words).is_no_later_than(flowed(room, late, words))
  }
}

pub proof fn overflow_is_final(room: Room, start: Cursor, words: [Extent]) {
  claim if room.holds(flowed(room, start, words)) { room.holds(start) }
}

// A line has the words from `from` up to, but not including, `to`.
pub data Line { from: Size, to: Size } where from < to

// The space after a line's last word isn't drawn.
pub spec fn line_fits(room: Room, words: [Extent], line: Line) -> Bool {
  line.to <= words.size
    and words[line.from..line.to].sum(it => it.width + it.space) - words[line.to - 1].space
      <= room.width
}

// Every word is on exactly one line, in order, and no line is too wide or too low.
pub spec fn is_layout(room: Room, words: [Extent], lines: [Line]) -> Bool {
  is_layout_up_to(room, words, lines, words.size)
}

spec fn is_layout_up_to(room: Room, words: [Extent], lines: [Line], end: Int) -> Bool {
  lines.size <= room.lines
    and (every line in lines { line_fits(room, words, line) })
    and (lines.first()?.from else 0) == 0
    and (every index in 1..lines.size { lines[index].from == lines[index - 1].to })
    and (lines.last()?.to else 0) == end
}

// Returns none if the words don't all fit. It never splits a word, or leaves one off.
pub fn Room.wrap(self, words: [Extent]) -> List<Line>? {
  claim if result is some(lines) { is_layout(self, words, lines) }
  claim if result is not none { @allows(characters_of(words)) } by { flowing_counts(self, words) }

  claim (result is none) == not @holds(flowed(self, Cursor {}, words))

  // It only gives up if no way of breaking the lines would do.
  claim every layout: List<Line> {
    if is_layout(self, words, layout) and @allows(characters_of(words)) { result is not none }
  } by {
    any_layout_flows(self, words, layout)
  }

  var lines = List<Line>(), cursor = Cursor {}, from: Size = 0
  for index, word in words {
    invariant cursor == flowed(self, Cursor {}, words[..index])
    invariant if @holds(cursor) {
      lines.size == cursor.line
        and is_layout_up_to(self, words, lines, from)
        and cursor.x == words[from..index].sum(it => it.width + it.space)
        and (index == 0 or cursor.x - words[index - 1].space <= @width)
    }

    next = @place(cursor, word)
    if @holds(next) and next.line > cursor.line {
      lines.push(Line { from, to: index })
      from = index
    }

    cursor = next
  }

  if not @holds(cursor) { return none }
  if from < words.size { lines.push(Line { from, to: words.size }) }
  lines
}
