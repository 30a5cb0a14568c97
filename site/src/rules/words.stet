// Splits a text into whole words, and sorts out the punctuation between them.
import unicode
import ./english
import ./pairs { Pair, find_pairs, find_questions, has_question_opener, opens_question }

part proofs/letters

// The break that follows a word, from the weakest to the strongest.
pub type Pause = unbroken | comma | dash | colon | semicolon | stop

pub data Word {
  letters: Text,
  // The bytes of the text that hold the letters.
  start: Int,
  end: Int,
  // The punctuation on each side, as it was typed.
  before: Text,
  after: Text,
  // False for a word that runs on to the next, as in "gone—forever".
  is_spaced: Bool,
  pause: Pause,
  // The punctuation of the pause, without any brackets or quotation marks.
  mark: Text,
  // What comes ahead of that and is part of the word, as the "!" is in "Jeopardy!, a quiz".
  own_mark: Text = "",
  // The brackets and quotations that the word is in, from the outermost.
  pairs: List<Pair>,
  // The Spanish questions and exclamations that it's in.
  questions: List<Pair> = [],
}

// What lies between two words, divided between the first and the second.
data Gap { closing: Text = "", is_spaced: Bool = true, opening: Text = "" }

// How a word begins, which helps to tell whether a sentence begins with it. After "¿" or "¡" its
// case says nothing, since a question may start a sentence in lower case, as in "Mara vuelve. ¿y
// Tom?". It has no letters at the end of the text.
data Clue { letters: Str, has_telling_case: Bool }

fn Clue.new(marks_ahead: Str, letters: Str) -> Clue {
  Clue { letters, has_telling_case: not has_question_opener(marks_ahead) }
}

fn Clue.is_capitalized(self) -> Bool { @has_telling_case and english.is_capitalized(@letters) }

fn Clue.is_lowercase(self) -> Bool { @has_telling_case and english.is_lowercase(@letters) }

// Each word is as it was typed, and no letter is left out. They're in order, with a space, a dash
// or an ellipsis between each two, and none inside a word.
pub spec fn is_split(text: Str, words: [Word]) -> Bool {
  opaque
  are_as_typed = every word in words {
    0 <= word.start < word.end <= text.size
      and word.letters == text[word.start..word.end]
      and not has_break(text, word.start, word.end)
  }

  have_every_letter = every at in 0..text.size {
    if is_letter_at(text, at) {
      any word in words { word.start <= at < word.end }
    }
  }

  are_parted = every index in 1..words.size {
    has_break(text, words[index - 1].end, words[index].start)
  }

  are_as_typed and have_every_letter and are_parted
}

pub fn split(text: Str) -> List<Word> {
  claim is_split(text, result)

  pairs = find_pairs(text).filter(pair => encloses_whole_words(text, pair))
  questions = find_questions(text, pairs)
  places = find_letters(text, pairs)
  (first_start, first_end) = places.first() else return []
  has_capitals = Clue(text[..first_start], text[first_start..first_end]).is_capitalized()
  var words = List<Word>()
  var before = with_single_spaces(unicode.split_prefix_where(text[..first_start], is_space).1)
  for index, (start, end) in places {
    invariant words.size == index and every done, word in words {
      word.start == places[done].0
        and (word.end == places[done].1
          or (word.end == places[done].1 + 1 and text.get(places[done].1) == '.'))
        and 0 <= word.start < word.end <= text.size
        and word.letters == text[word.start..word.end]
    }

    (next_start, next_end) = places.get(index + 1) else (text.size, text.size)
    gap = divide(text[end..next_start], is_last: next_start == next_end)
    next = Clue(gap.opening, text[next_start..next_end])
    mark = without_enclosers(gap.closing)
    var word = Word {
      letters: text[start..end],
      start,
      end,
      before,
      after: gap.closing,
      is_spaced: gap.is_spaced,
      pause: pause_of(mark, next, has_capitals),
      mark,
      pairs: pairs.filter(pair => pair.opens_at < start and end <= pair.closes_at),
      questions: questions.filter(it => it.opens_at < end and start < it.closes_at),
    }

    word.reclaim_period(next, has_capitals)
    word.reclaim_mark(next)
    words.push(word)
    before = gap.opening
  }

  prove every at in 0..text.size {
    if text[at] == '.' { not is_break_at(text, at) }
  }

  words
}

// The marks in "(un)happy" and "friend(s)" are just part of those words.
fn encloses_whole_words(text: Str, pair: Pair) -> Bool {
  var ahead = text[..pair.opens_at]
  while ahead.next_back() is some(char) and not parts_words_at(text, ahead.size, char) {
    if unicode.is_word_char(char) { return false }
  }

  for (offset, char) in unicode.char_indices(text[pair.closes_at..]) {
    if parts_words_at(text, pair.closes_at + offset, char) { break }
    if unicode.is_word_char(char) { return false }
  }

  true
}

// Returns the start and the end of each word's letters.
fn find_letters(text: Str, pairs: [Pair]) -> List<(Int, Int)> {
  claim are_whole_words(text, result) and has_letters_before(text, result, text.size)

  enclosers = Set.of(pairs.flat_map(pair => [pair.opens_at, pair.closes_at]))
  var places = List<(Int, Int)>(), is_in_word = false, at = 0
  for char in text.chars {
    invariant 0 <= at <= text.size and _rest == text[at..]
    invariant are_whole_words(text, places) and has_letters_before(text, places, at)
    invariant every place in places {
      place.1 <= at and (is_in_word or has_break(text, place.1, at))
    }

    invariant if is_in_word {
      places.last() is some(last) and not has_break(text, last.0, at)
    }

    prove utf8_whole(text, at)
      and Int(char) == utf8_point(text, at)
      and char.utf8_size() == utf8_width(text[at])
    prove every inside in at + 1..at + char.utf8_size() { not is_letter_at(text, inside) }
    if parts_words_at(text, at, char) or is_double_hyphen(text, at) {
      prove is_break_at(text, at) and not is_letter_at(text, at)
      is_in_word = false
    } else if is_pause_mark(text, at)
        or (is_encloser(char) and enclosers.has(at))
        or (opens_question(char) and not is_in_word) {
      prove not is_letter_at(text, at) and not is_break_at(text, at)
    } else {
      prove not is_break_at(text, at)
      if not is_in_word { places.push((at, at)) }
      places[places.size - 1].1 = at + char.utf8_size()
      is_in_word = true
    }

    at += char.utf8_size()
  }

  without_lone_dashes(text, places)
}

fn without_lone_dashes(text: Str, places: [(Int, Int)]) -> List<(Int, Int)> {
  proved require are_whole_words(text, places) and has_letters_before(text, places, text.size)
  claim are_whole_words(text, result) and has_letters_before(text, result, text.size)

  places.filter(((start, end)) => text[start..end] is not "-" | "–")
}

// Every kind of space or line break.
pub fn is_space(char: Char) -> Bool {
  can_tie(char)
    or char is ' ' | '\t'..='\r' | '\u{85}' | '\u{1680}' | '\u{2000}'..='\u{200a}'
    or char is '\u{2028}' | '\u{2029}' | '\u{205f}' | '\u{3000}'
}

// The no-break spaces, and those that have no width.
fn can_tie(char: Char) -> Bool {
  char is '\u{a0}' | '\u{2007}' | '\u{202f}' | '\u{200b}' | '\u{feff}'
}

pub fn trimmed(text: Str) -> Str { unicode.trim_where(text, is_space) }

fn parts_words(char: Char) -> Bool { is_space(char) or char is '—' | '…' }

// A space that can tie is part of a word if it's by itself, with text on each side, as in "Dr.
// Lee".
fn parts_words_at(text: Str, at: Int, char: Char) -> Bool {
  if not can_tie(char) { return parts_words(char) }
  var ahead = text[..at], behind = text[at + char.utf8_size()..]
  is_space(ahead.next_back() else ' ') or is_space(behind.next_char() else ' ')
}

fn is_pause_mark(text: Str, at: Int) -> Bool {
  // The period in ".45" or ".NET" is part of its word, unlike the last one of "...and".
  leads_word = text[at] == '.' and match text.get(at + 1) {
    some('0'..='9') => true
    some('a'..='z' | 'A'..='Z') => text.get(at - 1) != '.'
    else => false
  }

  text[at] is ',' | ';' | ':' | '.' | '!' | '?' and not leads_word
}

fn is_double_hyphen(text: Str, at: Int) -> Bool {
  text[at] == '-' and (text[at..].starts_with("--") or text[..at].ends_with("-"))
}

// The second word gets whatever touches it, back to the last space or dash.
fn divide(gap: Str, is_last: Bool) -> Gap {
  claim if result.closing.get(0) == '.' { gap.get(0) == '.' }

  (rest, opening) = if is_last {
    (gap, "")
  } else {
    unicode.split_suffix_where(gap, char => not parts_words(char) and char != '-')
  }

  (closing, spaces) = unicode.split_suffix_where(rest, is_space)
  Gap { closing: with_single_spaces(closing), is_spaced: is_last or spaces != "", opening }
}

fn with_single_spaces(text: Str) -> Text {
  claim if result.get(0) == '.' { text.get(0) == '.' }

  var tidy = "", was_space = false
  for char in text.chars {
    invariant if tidy.is_empty() {
      _rest == text and not was_space
    } else {
      tidy[0] != '.' or text.get(0) == '.'
    }

    if not is_space(char) { tidy.push_char(char) } else if not was_space { tidy.add(" ") }
    was_space = is_space(char)
  }

  tidy
}

fn without_enclosers(punctuation: Str) -> Text {
  unicode.split_where(punctuation, is_encloser).join("")
}

pub fn can_end_sentence(char: Char) -> Bool { char is '.' | '!' | '?' | '…' }

pub fn is_encloser(char: Char) -> Bool {
  char is '(' | ')' | '[' | ']' | '“' | '”' | '‘' | '’' | '«' | '»' | '"' | '\''
    or opens_question(char)
}

fn pause_of(mark: Str, next: Clue, has_capitals: Bool) -> Pause {
  may_stop = mark.has('.') or mark.has('!') or mark.has('?') or mark.contains("…")
  if mark.has(';') { return :semicolon }
  if mark.has(':') { return :colon }
  if mark.has(',') { return :comma }
  if mark.has('-') or mark.contains("—") or mark.contains("–") { return :dash }

  // The marks in "a Jeopardy! champion" and "Sunset Blvd. with Tom" don't end their sentences. But
  // in a text that's typed in lower case, a period does.
  goes_on = next.is_lowercase() and (mark != "." or has_capitals)
  if may_stop and not goes_on { :stop } else { :unbroken }
}

// Gives an abbreviation its own period, so that mending never takes it away.
fn Word.reclaim_period(edit self, next: Clue, has_capitals: Bool) {
  claim @start == old @start
  claim (@letters == old @letters and @end == old @end)
    or ((old @after).get(0) == '.' and @letters == old @letters + "." and @end == old @end + 1)

  if not @after.starts_with(".") or @after.starts_with("..") { return }
  is_title = english.is_title(@letters) and next.letters != ""
  ends_sentence = not is_title
    and (next.letters == "" or (next.is_capitalized() and english.is_function_word(next.letters)))
  is_initial = english.is_initial(@letters) and not ends_sentence
  if not (is_title or is_initial or english.is_abbreviation(@letters)) { return }

  @letters.add(".")
  @end += 1
  @after = copy @after[1..]
  if ends_sentence and @mark == "." { return }
  @mark = copy @mark[1..]
  @pause = pause_of(@mark, next, has_capitals)
}

// Parts the word's own mark from its pause, so that mending can keep either without the other.
fn Word.reclaim_mark(edit self, next: Clue) {
  claim @start == old @start and @end == old @end and @letters == old @letters

  leading = unicode.split_prefix_where(@mark, char => can_end_sentence(char) or char == ' ').0
  size = match @pause {
    :unbroken => @mark.size
    :comma | :colon | :semicolon => leading.trim_end().size

    // In "She runs. — The Times", the period still ends a sentence.
    :dash => if next.is_lowercase() { leading.trim_end().size } else { 0 }
    :stop => mark_before_stop(@after).size
  }

  @own_mark = copy @mark[..size]
  @mark = copy @mark[size..]
}

// Whether a sentence ends ahead of the dash that follows the word, as in "She runs. — The Times".
pub fn Word.ends_before_dash(self) -> Bool {
  @pause == :dash and @mark.first_chars(1).char_list().any(can_end_sentence)
}

// The first of two endings is the word's, as in "Jeopardy!." and "(on Sunset Blvd.)?".
fn mark_before_stop(after: Str) -> Str {
  (first, rest) = unicode.split_prefix_where(after, can_end_sentence)
  if first is "!." | "?." { return first[..1] }
  (closers, second) = unicode.split_prefix_where(rest, is_encloser)
  if closers != "" and second.first_chars(1).char_list().any(can_end_sentence) { first } else { "" }
}
