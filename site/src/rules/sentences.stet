// Groups a description's words into sentences. `words` has guessed which pauses end one.
import ./phrase { Span }
import ./words { Word }

pub fn ends_at(all_words: [Word], place: Int) -> Bool {
  place == all_words.size - 1 or all_words[place].pause == :stop
}

pub fn begins_at(all_words: [Word], place: Int) -> Bool {
  place == 0 or ends_at(all_words, place - 1)
}

// Where the sentence that has the word at `place` begins.
pub fn start_of(all_words: [Word], place: Int) -> Int {
  var from = place
  while not begins_at(all_words, from) { from -= 1 }
  from
}

pub fn split(all_words: [Word]) -> List<Span> {
  var spans = List<Span>()
  for place in 0..all_words.size {
    if ends_at(all_words, place) {
      spans.push(Span { from: start_of(all_words, place), to: place + 1 })
    }
  }

  spans
}
