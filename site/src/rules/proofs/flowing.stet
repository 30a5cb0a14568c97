// How words flow into lines.
part of wrapping

pub proof fn flowing_goes_on(room: Room, start: Cursor, first: [Extent], second: [Extent]) {
  claim flowed(room, start, first + second) == flowed(room, flowed(room, start, first), second)

  if second.size > 0 {
    flowing_goes_on(room, start, first, second[..second.size - 1])
  }
}

// Words that fit have had all their characters counted, and are within the limit.
proof fn flowing_counts(room: Room, words: [Extent]) {
  spec cursor = flowed(room, Cursor {}, words)
  claim if room.limit is not none and room.holds(cursor) {
    cursor.characters == words.sum(it => it.characters + it.blanks)
      and room.allows(characters_of(words))
  }

  if words.size > 0 { flowing_counts(room, words[..words.size - 1]) }
}

// Filling each line before starting the next does as well as any other way to break them.
pub proof fn any_layout_flows(room: Room, words: [Extent], lines: [Line]) {
  require is_layout(room, words, lines) and room.allows(characters_of(words))
  claim room.holds(flowed(room, Cursor {}, words))

  if lines.size > 0 {
    flowing_keeps_up(room, words, lines, lines.size - 1, words.size)
  }
}

proof fn flowing_keeps_up(room: Room, words: [Extent], lines: [Line], row: Int, end: Int) {
  require is_layout(room, words, lines) and 0 <= row < lines.size
  require lines[row].from < end <= lines[row].to and room.allows(characters_of(words[..end]))
  decreases end

  spec cursor = flowed(room, Cursor {}, words[..end])
  claim cursor.line < row
    or (cursor.line == row
      and cursor.x <= words[lines[row].from..end].sum(it => it.width + it.space))

  flowing_counts(room, words[..end - 1])
  Line { from, to } = lines[row]
  if from < end - 1 {
    flowing_keeps_up(room, words, lines, row, end - 1)
  } else if row > 0 {
    flowing_keeps_up(room, words, lines, row - 1, end - 1)
  }
}
