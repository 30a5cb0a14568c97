fn sentences_of(text: Str) -> List<Text> {
  all_words = words.split(text)
  split(all_words).map(span => all_words[span.from..span.to].map(word => word.letters).join(" "))
}

test sentences_of {
  ""   => []
  "Go" => ["Go"]
  "Dr. Lee runs, and hides. Why? Nobody knows" => ["Dr. Lee runs and hides", "Why", "Nobody knows"]
}
