// Finds the brackets and quotation marks that belong together.
import unicode

// The positions are the bytes at which the two marks begin. They're counted in the description, or
// in the wording that stands at the word `wording_at`.
pub data Pair {
  opener: Char,
  closer: Char,
  opens_at: Int,
  closes_at: Int,
  wording_at: Size? = none,
} where closer_for(opener) == closer

table closer_for(opener: Char) -> Char? {
  '('  => ')'
  '['  => ']'
  '“'  => '”'
  '‘'  => '’'
  '«'  => '»'
  '"'  => '"'
  '\'' => '\''
  else => none
}

// Returns the pairs in the order that they open. A mark with no partner isn't listed.
pub fn find_pairs(text: Str) -> List<Pair> {
  var pairs = List<Pair>(), waiting = List<Pair>()
  for (at, char) in unicode.char_indices(text) {
    partner = waiting.find_last_where(pair => pair.closer == char)
    if partner is some(depth) and can_close(char, text[at + char.utf8_size()..]) {
      pairs.push(Pair { ..waiting[depth], closes_at: at })
      waiting.truncate(depth)
    } else if closer_for(char) is some(closer) and can_open(char, text[..at], text[at..]) {
      waiting.push(Pair { opener: char, closer, opens_at: at, closes_at: at })
    }
  }

  pairs.sorted_by(pair => pair.opens_at)
}

// The apostrophe in "she's" closes nothing.
fn can_close(char: Char, after: Str) -> Bool {
  char is not '\'' | '’' or not has_word_char(after.first_chars(1))
}

// The apostrophes in "dogs'" and "'80s" open nothing, and nor does the bracket in "friend(s)".
fn can_open(char: Char, before: Str, rest: Str) -> Bool {
  is_decade = char == '\'' and rest.get(1) is some(next) and next.is_digit()
  not is_decade and not has_word_char(unicode.split_suffix_where(before, unicode.is_word_char).1)
}

fn has_word_char(text: Str) -> Bool { text.char_list().any(unicode.is_word_char) }

// A Spanish question or exclamation, whose positions are counted as a pair's are. It isn't a pair,
// since its closing mark is mended like any other "?" or "!".
pub data Question { opener: Char, opens_at: Int, closes_at: Int, wording_at: Size? = none }
  where opens_question(opener)

pub fn opens_question(char: Char) -> Bool { char is '¿' | '¡' }

// One that's never closed ends at the next mark that could end a sentence.
pub fn find_questions(text: Str, pairs: [Pair]) -> List<Question> {
  var questions = List<Question>(), waiting = List<Question>()
  for (at, char) in unicode.char_indices(text) {
    if opens_question(char) {
      length = unicode.split_prefix_where(text[at..], it => it is not '.' | '!' | '?').0.size
      waiting.push(Question { opener: char, opens_at: at, closes_at: at + length })
    }

    depth =
      waiting.find_last_where(it => (it.opener, char) is ('¿', '?') | ('¡', '!')) else continue

    // A title that's quoted in the question may have a mark of its own.
    if pairs.any(it => waiting[depth].opens_at < it.opens_at < at < it.closes_at) { continue }
    questions.push(Question { ..waiting.remove(depth), closes_at: at })
  }

  questions + waiting
}
