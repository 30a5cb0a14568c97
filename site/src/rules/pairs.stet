// Finds the marks that belong together: brackets, quotation marks, and those round a Spanish
// question or exclamation.
import unicode

// The positions are the bytes at which the two marks begin. They're counted in the description, or
// in the wording that stands at the word `wording_at`.
pub data Pair { opener: Char, opens_at: Int, closes_at: Int, wording_at: Size? = none }
  where closer_for(opener) is not none or opens_question(opener)

// The mark that goes wherever the pair's last word does. A question has none, since its "?" or "!"
// is mended like any other.
pub fn Pair.closer(self) -> Text { closer_for(@opener).map(char => "{char}") else "" }

pub fn opens_question(char: Char) -> Bool { char is '¿' | '¡' }

pub fn has_question_opener(marks: Str) -> Bool { marks.char_list().any(opens_question) }

table closer_for(opener: Char) -> Char? {
  '('  => ')'
  '['  => ']'
  '“'  => '”'
  '‘'  => '’'
  '«'  => '»'
  '"'  => '"'
  '\'' => '\''
  else => none
}

// Returns the brackets and quotations in the order that they open. A mark with no partner isn't
// listed.
pub fn find_pairs(text: Str) -> List<Pair> {
  var pairs = List<Pair>(), waiting = List<Pair>()
  for (at, char) in unicode.char_indices(text) {
    partner = waiting.find_last_where(pair => closer_for(pair.opener) == char)
    if partner is some(depth) and can_close(char, text[at + char.utf8_size()..]) {
      pairs.push(Pair { ..waiting[depth], closes_at: at })
      waiting.truncate(depth)
    } else if closer_for(char) is not none and can_open(char, text[..at], text[at..]) {
      waiting.push(Pair { opener: char, opens_at: at, closes_at: at })
    }
  }

  pairs.sorted_by(pair => pair.opens_at)
}

// The apostrophe in "she's" closes nothing.
fn can_close(char: Char, after: Str) -> Bool {
  char is not '\'' | '’' or not has_word_char(after.first_chars(1))
}

// The apostrophes in "dogs'" and "'80s" open nothing, and nor does the bracket in "friend(s)".
fn can_open(char: Char, before: Str, rest: Str) -> Bool {
  is_decade = char == '\'' and rest.get(1) is some(next) and next.is_digit()
  not is_decade and not has_word_char(unicode.split_suffix_where(before, unicode.is_word_char).1)
}

fn has_word_char(text: Str) -> Bool { text.char_list().any(unicode.is_word_char) }

// A question that's never closed ends at the next mark that could end a sentence.
pub fn find_questions(text: Str, pairs: [Pair]) -> List<Pair> {
  var questions = List<Pair>(), waiting = List<Pair>()
  for (at, char) in unicode.char_indices(text) {
    if opens_question(char) {
      length = unicode.split_prefix_where(text[at..], it => it is not '.' | '!' | '?').0.size
      waiting.push(Pair { opener: char, opens_at: at, closes_at: at + length })
    }

    depth =
      waiting.find_last_where(it => (it.opener, char) is ('¿', '?') | ('¡', '!')) else continue

    // A title that's quoted in the question may have a mark of its own.
    if pairs.any(it => waiting[depth].opens_at < it.opens_at < at < it.closes_at) { continue }
    questions.push(Pair { ..waiting.remove(depth), closes_at: at })
  }

  questions + waiting
}
