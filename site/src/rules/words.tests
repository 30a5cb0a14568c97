fn letters(text: Str) -> List<Text> { split(text).map(word => word.letters) }

fn pauses(text: Str) -> Text { split(text).map(word => word.pause.name).join(" ") }

test "punctuation is kept apart from a word's letters" {
  expect letters("  Mara, a (retired)\ndetective—returns.")
    == ["Mara", "a", "retired", "detective", "returns"]
  expect letters("1,000 well-known R&B hits - at 9:30")
    == ["1,000", "well-known", "R&B", "hits", "at", "9:30"]
  expect letters("She's the dogs' '80s ‘hero’ 🐕")
    == ["She's", "the", "dogs'", "'80s", "hero", "🐕"]
  expect letters("") == [] and letters(" … , ") == []
}

test "a no-break space only ties two words if it's by itself between them" {
  tie = each("\u{a0}", "\u{2007}", "\u{202f}", "\u{200b}", "\u{feff}")
  expect letters("_Ask Dr._Lee,_ or_\nAnn__Ray._".replace("_", tie))
    == ["Ask", "Dr.{tie}Lee", "or", "Ann", "Ray"]
  expect split("a__(b)__c d_(e) (f)_g".replace("_", tie)).map(it => it.pairs.size)
    == [0, 1, 0, 0, 0]
}

test "each word knows the pause that follows it" {
  expect pauses("One, two: three; four — five--six? Go")
    == "comma colon semicolon dash dash stop unbroken"
  expect pauses("A “Jeopardy!” champion") == "unbroken unbroken unbroken"
}

test "an abbreviation keeps its period, and only sometimes ends a sentence" {
  expect letters("Dr. J. Voss Jr., a U.S. spy") == ["Dr.", "J.", "Voss", "Jr.", "a", "U.S.", "spy"]
  expect pauses("Dr. Voss Jr., U.S. Marshal") == "unbroken unbroken comma unbroken unbroken"
  expect pauses("the U.S. She") == "unbroken stop unbroken"
  expect pauses("plan B. The") == "unbroken stop unbroken"
}

test "a word knows the brackets and quotations that it's in" {
  words = split(`a (b "c d") e (f`)
  expect words.map(word => word.pairs.size) == [0, 1, 2, 2, 0, 0]
}

const scraps: List<Text> = [
  "a", "Dr", "U.S", "é", " ", " ", ",", ".", "!", "—", "-", "…", "(", ")", "\"", "'", "’",
]

test "nothing but spacing is lost in a split" (picks: List<u8>) {
  text = "Go " + picks.map(pick => scraps[pick % scraps.size]).join("")
  rejoined = split(text).map(word => word.before + word.letters + word.after).join("")
  expect rejoined.replace(" ", "") == text.replace(" ", "")
}

test "any text can be split, and each word is where it says" (text: Text) {
  for word in split(text) { expect text[word.start..word.end] == word.letters }
}
