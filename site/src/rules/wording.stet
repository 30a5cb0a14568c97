// Parts a shorter wording from the marks at its ends, which join it to the words round it.
import unicode
import ./words { Pause, Word, can_end_sentence, is_encloser, is_space }

// The first that matches is the one that was typed, so longer runs of hyphens come first.
pub table Sign  | text: Str | pause: Pause {
  comma         | ","       | :comma
  semicolon     | ";"       | :semicolon
  colon         | ":"       | :colon
  em_dash       | "—"       | :dash
  en_dash       | "–"       | :dash
  triple_hyphen | "---"     | :dash
  double_hyphen | "--"      | :dash
  hyphen        | "-"       | :dash
}

// `is_spaced` says that the wording has a space beside it, which only matters for a dash.
pub data Mark { sign: Sign, is_spaced: Bool }

pub data Wording { opening: Mark?, body: Str, closing_dash: Mark? }

pub fn Wording.new(typed: Str) -> Wording {
  // So the claims about the two cuts hold of the whole wording.
  claim result.opening == cut_opening(typed).0
    and (result.body, result.closing_dash) == cut_closing_dash(cut_opening(typed).1)

  (opening, rest) = cut_opening(typed)
  (body, closing_dash) = cut_closing_dash(rest)
  Wording { opening, body, closing_dash }
}

fn cut_opening(typed: Str) -> (Mark?, Str) {
  // The mark is the one that the wording begins with, and no more is cut than that.
  spec start = without_spaces_ahead(typed)
  claim match result.0 {
    some(mark) => start == mark.sign.text + result.1
    none => typed == result.1
  }

  // Only a lone hyphen or an en dash can be taken for part of a word.
  claim every sign: Sign {
    if start.starts_with(sign.text) and sign is not :hyphen | :en_dash { result.0 is not none }
  }

  text = without_spaces_ahead(typed)
  sign = Sign.all.first_where(it => text.starts_with(it.text)) else return (none, typed)
  rest = text[sign.text.size..]
  mark = mark_beside(rest.char_list().first(), sign, text != typed) else return (none, typed)
  (mark, rest)
}

fn cut_closing_dash(typed: Str) -> (Str, Mark?) {
  claim match result.1 {
    some(dash) =>
      dash.sign.pause == :dash and without_spaces_behind(typed) == result.0 + dash.sign.text
    none => typed == result.0
  }

  text = without_spaces_behind(typed)
  dashes = Sign.all.filter(it => it.pause == :dash)
  sign = dashes.first_where(it => text.ends_with(it.text)) else return (typed, none)
  rest = text[..text.size - sign.text.size]
  mark = mark_beside(rest.char_list().last(), sign, text != typed) else return (typed, none)
  (rest, mark)
}

fn without_spaces_ahead(text: Str) -> Str { unicode.split_prefix_where(text, is_space).1 }

fn without_spaces_behind(text: Str) -> Str { unicode.split_suffix_where(text, is_space).0 }

// Returns none if the sign is part of the word that it touches, as in "pre-" and "–5".
fn mark_beside(neighbor: Char?, sign: Sign, has_outer_space: Bool) -> Mark? {
  is_apart = neighbor is some(char) and is_space(char)
  if sign == :hyphen and not is_apart { return none }
  if sign == :en_dash and neighbor is some('0'..='9') { return none }
  Mark { sign, is_spaced: is_apart or has_outer_space }
}

pub fn Wording.has_opening_ellipsis(self) -> Bool {
  @beginning().starts_with("…") or @beginning().starts_with("...")
}

// Whether it begins with a period, "!" or "?" that no version shows, unlike the period of ".NET".
pub fn Wording.has_stray_ending(self) -> Bool {
  beginning = @beginning()
  beginning.first_chars(1).char_list().any(can_end_sentence)
    and not @has_opening_ellipsis()
    and words.split(beginning).first()?.start != 0
}

// This looks inside a bracket or a quotation, as in "“…and waits”".
fn Wording.beginning(self) -> Str {
  unicode.split_prefix_where(@body, char => is_space(char) or is_encloser(char)).1
}

pub fn Mark.text(self) -> Text {
  // It can't end a sentence.
  claim not (result.has('.') or result.has('!') or result.has('?') or result.contains("…"))
  claim result == @sign.text or result == " " + @sign.text
  claim result.starts_with(" ") == (@sign.pause == :dash and @is_spaced)

  if @sign.pause == :dash and @is_spaced { " {@sign.text}" } else { @sign.text }
}

// The word, with this mark in place of the pause that it had.
pub fn Mark.after(self, take word: Word) -> Word {
  Word { ..word, after: @text(), mark: @text(), pause: @sign.pause, is_spaced: @is_spaced }
}
