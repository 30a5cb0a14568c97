// How each piece of a mended version stands to its neighbors.
part of mending

// Each piece opens and closes as its neighbors call for.
pub spec fn is_mended(blurb: Blurb, pieces: [Piece]) -> Bool {
  opaque
  every index, piece in pieces {
    is_mended_between(blurb, pieces.get(index - 1)?.token, piece, pieces.get(index + 1)?.token)
  }
}

pub spec fn is_mended_between(
  blurb: Blurb,
  left: read Token?,
  piece: Piece,
  right: read Token?,
) -> Bool {
  due_opening(blurb, left, piece.token) == piece.opening
    and due_closing(blurb, piece.opening, piece.token, right) == piece.closing
}

// These two are none where the call would panic, as it may on a token from another description.
pub spec fn due_opening(blurb: Blurb, left: read Token?, token: Token) -> Opening? {
  opaque
  if opening_of(blurb, left, token) returns _ { opening_of(blurb, left, token) } else { none }
}

pub spec fn due_closing(
  blurb: Blurb,
  opening: Opening,
  token: Token,
  right: read Token?,
) -> Closing? {
  opaque
  if not (closing_of(blurb, opening, token, right) returns _) { return none }
  closing_of(blurb, opening, token, right)
}

pub spec fn keeps_sentences(blurb: Blurb, pieces: [Piece]) -> Bool {
  every index, piece in pieces {
    opens_rightly(blurb, pieces.get(index - 1)?.token, piece.token, piece.opening)
      and closes_rightly(blurb, piece.token, pieces.get(index + 1)?.token, piece.closing)
  }
}
