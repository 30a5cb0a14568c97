// What counts as a letter, and as a break between words.
part of words

// Whether one of these characters begins at a byte of the text.
spec fn has_at(text: Str, at: Int, chars: [Char]) -> Bool {
  0 <= at < text.size
    and utf8_whole(text, at)
    and any char in chars { Int(char) == utf8_point(text, at) }
}

// Unicode's White_Space, and the two spaces that have no width.
spec fn has_space_at(text: Str, at: Int) -> Bool {
  0 <= at < text.size
    and utf8_whole(text, at)
    and utf8_point(text, at) is 0x9..=0xd | 0x20 | 0x85 | 0xa0 | 0x1680 | 0x2000..=0x200b | 0x2028
      | 0x2029 | 0x202f | 0x205f | 0x3000 | 0xfeff
}

// A no-break space, or one with no width, that has something other than a space on each side.
spec fn has_tie_at(text: Str, at: Int) -> Bool {
  if not has_at(text, at, ['\u{a0}', '\u{2007}', '\u{202f}', '\u{200b}', '\u{feff}']) {
    return false
  }

  next = at + utf8_width(text[at])
  0 < at and next < text.size and not has_space_at(text, next) and not any previous in 0..at {
    has_space_at(text, previous) and previous + utf8_width(text[previous]) == at
  }
}

spec fn is_break_at(text: Str, at: Int) -> Bool {
  opaque
  (has_space_at(text, at) and not has_tie_at(text, at))
    or has_at(text, at, ['—', '…'])
    or (text.get(at) == '-' and (text.get(at - 1) == '-' or text.get(at + 1) == '-'))
}

// Any character counts as a letter unless it's a break or one of these marks.
spec fn is_letter_at(text: Str, at: Int) -> Bool {
  opaque
  0 <= at < text.size
    and text.is_boundary(at)
    and not is_break_at(text, at)
    and not has_at(text, at, [',', ';', ':', '.', '!', '?', '¡', '¿', '-', '–'])
    and not has_at(text, at, ['(', ')', '[', ']', '“', '”', '‘', '’', '«', '»', '"', '\''])
}

spec fn has_break(text: Str, from: Int, to: Int) -> Bool {
  any at in from..to { is_break_at(text, at) }
}

spec fn are_whole_words(text: Str, places: [(Int, Int)]) -> Bool {
  (every place in places {
    0 <= place.0 < place.1 <= text.size and not has_break(text, place.0, place.1)
  })
    and every later in 0..places.size {
      every earlier in 0..later { has_break(text, places[earlier].1, places[later].0) }
    }
}

spec fn has_letters_before(text: Str, places: [(Int, Int)], end: Int) -> Bool {
  every at in 0..end {
    if is_letter_at(text, at) {
      any place in places { place.0 <= at < place.1 }
    }
  }
}
