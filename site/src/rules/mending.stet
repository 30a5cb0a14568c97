// Joins a version's words, and mends the punctuation and the capitals where some are missing.
import unicode
import ./blurb { Blurb }
import ./choosing { Token }
import ./english
import ./joins {
  closes_rightly, ends_sentence, ends_with_mark, has_typed_ending, is_in_closer, opens_rightly,
}
import ./pairs { Pair, has_question_opener }
import ./pauses { mark_of_quotation, shown_pause, surviving_pause, writers_period }
import ./wording { Mark }
import ./words { can_end_sentence }

part proofs/neighbors
part proofs/spelling

pub data Opening {
  marks: Text = "",
  needs_capital: Bool = false,
  follows_writers_period: Bool = false,
}

// `takes_an` is set if the word is an article that has a new word after it.
pub data Closing { marks: Text = "", is_spaced: Bool = true, takes_an: Bool? = none }

// A word as it's shown, with its punctuation. A line can only break between two pieces.
pub data Piece { opening: Opening, token: Token, closing: Closing }

pub fn Piece.text(self) -> Text {
  claim result == @opening.marks + @letters() + @closing.marks

  "{@opening.marks}{@letters()}{@closing.marks}"
}

fn Piece.letters(self) -> Text {
  // A word is as it was typed, or has its first letter in upper case, or is a mended article.
  spec typed = @token.word.letters
  claim is_spelling(result, typed, @closing.takes_an is not none)

  // Its first letter only changes if it needs a capital, which a word in lower case then gets.
  spec initial = typed.first_chars(1)
  claim if not @opening.needs_capital { result.starts_with(initial) }
  claim if @opening.needs_capital and english.is_lowercase(typed) and @closing.takes_an is none {
    result == unicode.upper(initial) + typed[initial.size..]
  }

  var letters = @token.word.letters
  if @closing.takes_an is some(takes_an) and english.is_article(letters) {
    letters = letters[..1] + if takes_an { "n" } else { "" }
  }

  if @opening.needs_capital { english.capitalized(letters) } else { letters }
}

pub fn mend(blurb: Blurb, tokens: [Token]) -> List<Piece> {
  claim result.map(piece => piece.token) == tokens
  claim is_mended(blurb, result) and keeps_sentences(blurb, result)
  claim if not blurb.mends_articles {
    every piece in result { piece.closing.takes_an is none }
  }

  var pieces = List<Piece>()
  for index, token in tokens {
    invariant pieces.size == index and every done, piece in pieces {
      piece.token == tokens[done]
        and is_mended_between(blurb, tokens.get(done - 1), piece, tokens.get(done + 1))
        and opens_rightly(blurb, tokens.get(done - 1), piece.token, piece.opening)
        and closes_rightly(blurb, piece.token, tokens.get(done + 1), piece.closing)
    }

    pieces.push(piece_between(blurb, tokens.get(index - 1), token, tokens.get(index + 1)))
  }

  pieces
}

fn piece_between(blurb: Blurb, left: read Token?, token: Token, right: read Token?) -> Piece {
  claim result.token == token and is_mended_between(blurb, left, result, right)
  claim opens_rightly(blurb, left, token, result.opening)
    and closes_rightly(blurb, token, right, result.closing)
  claim if not blurb.mends_articles { result.closing.takes_an is none }

  opening = opening_of(blurb, left, token)
  closing = closing_of(blurb, opening, token, right)

  Piece { opening, token, closing }
}

pub fn text_of(pieces: [Piece]) -> Text {
  claim spells_out(result, pieces.map(it => it.token), mends_an_article(pieces))

  claim result.char_count() == characters_in(pieces)

  // Besides the words, it has only their marks and spaces.
  claim result == match pieces.last() {
    some(last) => run_together(pieces[..pieces.size - 1])
      + last.opening.marks
      + last.letters()
      + last.closing.marks.trim_end()
    none => ""
  }

  last = pieces.last() else return ""
  spec mends_articles = mends_an_article(pieces)
  var text = ""
  for index, piece in pieces[..pieces.size - 1] {
    invariant text == run_together(pieces[..index])
    invariant text.char_count() == pieces[..index].sum(it => it.counts().0 + it.counts().1)

    proof one_more_is_spelled(
      text,
      pieces,
      index,
      piece.closing.marks + piece.space(),
      mends_articles,
    )
    text.add(piece.text() + piece.space())
  }

  ending = last.closing.marks.trim_end()
  proof one_more_is_spelled(text, pieces, pieces.size - 1, ending, mends_articles)
  "{text}{last.opening.marks}{last.letters()}{ending}"
}

// How many characters a piece has if it's a text's last, and how many blanks follow if it isn't.
pub fn Piece.characters(self) -> (Int, Int) {
  ending = @closing.marks.trim_end().char_count()
  (
    @opening.marks.char_count() + @letters().char_count() + ending,
    @closing.marks.char_count() - ending + @space().size,
  )
}

fn Piece.space(self) -> Str {
  if @closing.is_spaced { " " } else { "" }
}

// A description whose sentences all begin in lower case stays that way.
pub fn opening_of(blurb: Blurb, left: read Token?, token: Token) -> Opening {
  claim opens_rightly(blurb, left, token, result)

  if is_intact(blurb, left, token) { return Opening { marks: token.word.before } }
  marks = openers_before(token, left) + if token.has_ellipsis { token.word.before } else { "" }
  if left is some(previous) {
    donor = surviving_pause(blurb, previous, token)
    if donor == writers_period {
      has_capitals = blurb.words.any(word => english.is_capitalized(word.letters))
      return Opening { marks, needs_capital: has_capitals, follows_writers_period: true }
    }

    // The word after a wording keeps its case, since its sentence hasn't lost its start.
    follows_wording = token.is_original and previous.span.to == token.span.from
    if follows_wording or donor?.pause != :stop { return Opening { marks } }
  }

  Opening { marks, needs_capital: capitalizes_sentences(blurb) }
}

// Its first word alone can't settle that, since it may be a name such as "de Niro".
fn capitalizes_sentences(blurb: Blurb) -> Bool {
  if not english.is_lowercase(blurb.words[0].letters) { return true }
  for place, word in blurb.words[1..] {
    if blurb.words[place].pause == :stop and english.is_capitalized(word.letters) { return true }
  }

  false
}

pub fn closing_of(blurb: Blurb, opening: Opening, token: Token, right: read Token?) -> Closing {
  claim closes_rightly(blurb, token, right, result)

  word = token.word
  if is_intact(blurb, token, right) {
    return Closing { marks: word.after, is_spaced: word.is_spaced }
  }

  closers = closers_after(token, right)
  var own_mark = token.tail + undoubled(word.letters + token.tail, word.own_mark)
  own_mark += undoubled(word.letters + own_mark, mark_of_quotation(blurb, token, right))
  donor = shown_pause(blurb, token, right) else {
    takes_an = article_before(blurb, opening, token, right)
    return Closing { marks: own_mark + closers, takes_an }
  }

  // A wording's own "?" or "!" replaces the mark that closes its sentence.
  marks = if donor.pause == :stop and (token.tail.has('?') or token.tail.has('!')) {
    closers
  } else if donor.after.ends_with(donor.mark + closers) {
    undoubled(word.letters + own_mark, donor.mark) + closers
  } else if (donor.letters + donor.after).ends_with(donor.mark) {
    closers + undoubled(word.letters + own_mark + closers, donor.mark)
  } else {
    // The mark was typed inside a bracket, as in "(She's in L.A.)", so a period there will do.
    closers + undoubled(word.letters + own_mark, donor.mark)
  }

  Closing { marks: own_mark + marks, is_spaced: donor.is_spaced or donor.pause != :dash }
}

// A wording's own brackets open along with its ellipsis, which leaves just the description's.
fn openers_before(token: Token, left: read Token?) -> Text {
  claim joins.are_openers(result)

  var unopened =
    pairs_only_of(token, left).filter(pair => not token.has_ellipsis or pair.wording_at is none)
  unopened.append(unopened_questions(token, left))

  // They go in the order that they were typed, with a wording's inside the description's.
  unopened.sort_by(pair => (pair.wording_at is not none, pair.opens_at))
  var openers = ""
  for pair in unopened { openers.push_char(pair.opener) }
  openers
}

// A wording's own "¿" or "¡" takes the place of the description's, and so does one inside a word.
fn unopened_questions(token: Token, left: read Token?) -> List<Pair> {
  word = token.word
  word.questions.filter(question => {
    opener = "{question.opener}"
    is_replaced =
      not token.is_original and question.wording_at is none and word.before.contains(opener)
    is_shown =
      word.letters.contains(opener) or (token.has_ellipsis and word.before.contains(opener))
    not (is_replaced or is_shown or (left is some(other) and other.word.questions.has(question)))
  })
}

// A tail has closed the wording's own brackets, which leaves just the description's.
fn closers_after(token: Token, right: read Token?) -> Text {
  claim every byte in result.bytes { is_in_closer(byte) }

  still_open =
    pairs_only_of(token, right).filter(pair => token.tail == "" or pair.wording_at is none)
  var closers = ""
  for pair in reverse still_open { closers.add(pair.closer()) }

  closers
}

// What's left of `mark` to put after `shown`. A period never follows another such mark, and no mark
// follows itself, even past a quotation mark. A bracket does part them, as in "(in L.A.).".
fn undoubled(shown: Str, mark: Str) -> Text {
  claim every byte in result.bytes { mark.bytes.has(byte) }
  claim if mark == "." { ends_sentence(shown + result) }
  claim every it: Mark {
    if mark == it.text() { result == mark }
  }

  ending = ending_of(without_closing_quotes(shown))
  (beginning, rest) = unicode.split_prefix_where(mark, can_end_sentence)
  if ending != "" and (beginning == "." or ending.ends_with(beginning)) { rest } else { mark }
}

fn without_closing_quotes(text: Str) -> Str {
  claim text.starts_with(result) and every at in result.size..text.size { is_in_closer(text[at]) }

  unicode.split_suffix_where(text, char => char is '”' | '’' | '»' | '"' | '\'').0
}

fn ending_of(text: Str) -> Str {
  claim if result != "" { ends_with_mark(text) }

  unicode.split_suffix_where(text, can_end_sentence).1
}

// Whether the two were neighbors as they were typed. None stands for an end of the description.
fn is_intact(blurb: Blurb, left: read Token?, right: read Token?) -> Bool {
  if left?.span == right?.span { return true }
  (left?.is_original else true)
    and (right?.is_original else true)
    and (left?.span.to else 0) == (right?.span.from else blurb.words.size)
}

// The brackets and quotations that have to open or close between a token and its neighbor.
fn pairs_only_of(token: Token, neighbor: read Token?) -> List<Pair> {
  token.word.pairs.filter(pair => not (neighbor is some(other) and other.word.pairs.has(pair)))
}

fn article_before(blurb: Blurb, opening: Opening, token: Token, right: read Token?) -> Bool? {
  if not blurb.mends_articles or not english.is_article(token.word.letters) { return none }

  // After "¿" or "¡" the word is Spanish, as in "¿A Italia?", and not an English article.
  if has_question_opener(token.word.before) { return none }

  // In the middle of a sentence, "A" is a name, as in "plan A".
  pause_ahead = token.pause_ahead else blurb.words.get(token.span.from - 1)?.pause else :stop
  is_midsentence = pause_ahead != :stop and not opening.follows_writers_period
  if token.word.letters == "A" and is_midsentence { return none }
  english.takes_an((try right).word.letters)
}

// No choice changes anything where a sentence already ends, or at the start of a version.
pub proof fn endings_ignore_choices(
  a: Blurb,
  b: Blurb,
  opening: Opening,
  left: Token,
  right: Token?,
) {
  require joins.differ_only_at_joins(a, b)
  claim if opening_of(a, none, left) returns one and opening_of(b, none, left) returns other {
    one == other
  }

  claim if has_typed_ending(a, left, right)
      and closing_of(a, opening, left, right) returns one
      and closing_of(b, opening, left, right) returns other {
    one == other
  }

  claim if has_typed_ending(a, left, right)
      and right is some(next)
      and opening_of(a, left, next) returns one
      and opening_of(b, left, next) returns other {
    one == other
  }

  joins.endings_are_the_same(a, b, left, right)
}
