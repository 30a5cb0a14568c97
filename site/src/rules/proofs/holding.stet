// Why holding back one word is enough to mend a version a few words at a time. Here `whole` is any
// mended version, and `count` is how many of its words have been chosen.
part of graph

spec fn held_after(whole: [Piece], count: Int) -> Held? {
  piece = try whole.get(count - 1)
  Held { opening: piece.opening, token: piece.token }
}

spec fn is_holding(blurb: Blurb, whole: [Piece], count: Int, held: Held?) -> Bool {
  mending.is_mended(blurb, whole) and 0 <= count <= whole.size and held == held_after(whole, count)
}

spec fn is_held_next(blurb: Blurb, held: Held?, token: Token, next: Held?) -> Bool {
  opaque
  every whole: List<Piece> {
    every count in 0..whole.size {
      if is_holding(blurb, whole, count, held) and whole[count].token == token {
        next == held_after(whole, count + 1)
      }
    }
  }
}

proof fn the_next_word_is_held(
  blurb: Blurb,
  held: Held?,
  left: Token?,
  token: Token,
  opening: Opening,
) {
  require left == held?.token and mending.due_opening(blurb, left, token) == opening
  claim is_held_next(blurb, held, token, Held { opening, token })

  prove every whole: List<Piece> {
    every count, piece in whole {
      if is_holding(blurb, whole, count, held) and piece.token == token { piece.opening == opening }
    }
  } by {
    prove mending.due_opening(blurb, whole.get(count - 1)?.token, piece.token) == piece.opening
  }
}

spec fn is_released(blurb: Blurb, held: Held?, next: Token?, pieces: [Piece]) -> Bool {
  opaque
  every whole: List<Piece> {
    every count in 0..=whole.size {
      if is_holding(blurb, whole, count, held) and whole.get(count)?.token == next {
        pieces == whole[max(count - 1, 0)..count]
      }
    }
  }
}

spec fn has_tokens(whole: [Piece], count: Int, tokens: [Token]) -> Bool {
  0 <= count
    and count + tokens.size <= whole.size
    and every index, token in tokens { whole[count + index].token == token }
}

spec fn continues_in(
  blurb: Blurb,
  whole: [Piece],
  count: Int,
  held: Held?,
  tokens: [Token],
  pieces: [Piece],
  still_held: Held?,
) -> Bool {
  opaque
  end = count + tokens.size
  if not (is_holding(blurb, whole, count, held) and has_tokens(whole, count, tokens)) {
    return true
  }

  pieces == whole[max(count - 1, 0)..max(end - 1, 0)] and still_held == held_after(whole, end)
}

// Wherever a version has these tokens after the held word, it has just these pieces for them.
spec fn continues(
  blurb: Blurb,
  held: Held?,
  tokens: [Token],
  pieces: [Piece],
  still_held: Held?,
) -> Bool {
  opaque
  every whole: List<Piece> {
    every count in 0..=whole.size {
      continues_in(blurb, whole, count, held, tokens, pieces, still_held)
    }
  }
}
