// What counts as a letter, and as a break between words.
part of words

// Whether one of these characters begins at a byte of the text.
spec fn has_at(text: Str, at: Int, chars: [Char]) -> Bool {
  0 <= at < text.size
    and utf8_whole(text, at)
    and any char in chars { Int(char) == utf8_point(text, at) }
}

spec fn is_break_at(text: Str, at: Int) -> Bool {
  opaque
  has_at(text, at, [' ', '\t', '\n', '\r', '\u{2009}', '\u{3000}', '—', '…'])
    or (text.get(at) == '-' and (text.get(at - 1) == '-' or text.get(at + 1) == '-'))
}

// Any character counts as a letter unless it's a break or one of these marks.
spec fn is_letter_at(text: Str, at: Int) -> Bool {
  opaque
  0 <= at < text.size
    and text.is_boundary(at)
    and not is_break_at(text, at)
    and not has_at(text, at, [',', ';', ':', '.', '!', '?', '-', '–'])
    and not has_at(text, at, ['(', ')', '[', ']', '“', '”', '‘', '’', '«', '»', '"', '\''])
}

spec fn has_break(text: Str, from: Int, to: Int) -> Bool {
  any at in from..to { is_break_at(text, at) }
}

spec fn are_whole_words(text: Str, places: [(Int, Int)]) -> Bool {
  (every place in places {
    0 <= place.0 < place.1 <= text.size and not has_break(text, place.0, place.1)
  })
    and every later in 0..places.size {
      every earlier in 0..later { has_break(text, places[earlier].1, places[later].0) }
    }
}

spec fn has_letters_before(text: Str, places: [(Int, Int)], end: Int) -> Bool {
  every at in 0..end {
    if is_letter_at(text, at) {
      any place in places { place.0 <= at < place.1 }
    }
  }
}
