// Wraps a text in which every character is one unit wide.
fn wrapped(text: Str, width: u32, lines: u32) -> Text? {
  words = text.words().list()
  layout = try Room { width, lines }.wrap(words.map(it => Extent { width: u32(it.size), space: 1 }))
  layout.map(line => words[line.from..line.to].join(" ")).join("/")
}

test "a line can be filled exactly, and no further" {
  expect wrapped("the cat sat down", 7, 3) == "the cat/sat/down"
  expect wrapped("the cat sat down", 8, 2) == "the cat/sat down"
  expect wrapped("", 1, 1) == ""
}

test "a text with too many lines or too wide a word is refused" {
  expect wrapped("the cat sat down", 7, 2) is none
  expect wrapped("a tremendous cat", 9, 5) is none
}
