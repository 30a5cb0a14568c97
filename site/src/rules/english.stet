// What the page knows about English words. These are rules of thumb, and not a grammar.
import unicode

const titles = "Mr Mrs Ms Dr Prof St Mt Sgt Lt Capt Col Gen Det Insp Rev Sen Gov Vol vs"
const suffixes = "Jr Sr Inc Ltd Co Bros etc"
const determiners = "a an the his her its their our my your this these those every each one two"
const pronouns = "i you he she it we they there everyone everything nobody nothing someone"

const prepositions =
  "of in on at to for from with by into about across through under over between against without"

const subordinators =
  "when while after before as if once until since because although though despite during"

const relatives = "who whom whose which where"
const fillers = "very really truly deeply utterly suddenly finally eventually quickly increasingly"
const conjunctions = "and or but yet so nor"
const numbers = "one two three four five six seven eight nine ten"

fn is_among(list: Str, word: Str) -> Bool { list.words().any(other => other == word) }

// A title such as "Dr" takes a period that never ends a sentence.
pub fn is_title(word: Str) -> Bool { is_among(titles, word) }

// An abbreviation such as "U.S" or "Jr" takes a period that may end the sentence too.
pub fn is_abbreviation(word: Str) -> Bool {
  is_among(suffixes, word)
    or (word.has('.') and word.split('.').all(part => part.size == 1 and not part[0].is_digit()))
}

pub fn is_initial(word: Str) -> Bool { word.size == 1 and is_capitalized(word) }

pub fn is_determiner(word: Str) -> Bool { is_among(determiners, word.lower_ascii()) }

pub fn is_pronoun(word: Str) -> Bool { is_among(pronouns, word.lower_ascii()) }

pub fn is_preposition(word: Str) -> Bool { is_among(prepositions, word.lower_ascii()) }

pub fn is_filler(word: Str) -> Bool { is_among(fillers, word.lower_ascii()) }

pub fn is_relative(word: Str) -> Bool { is_among(relatives, word.lower_ascii()) }

pub fn is_conjunction(word: Str) -> Bool { is_among(conjunctions, word.lower_ascii()) }

// Shorter words, such as "bring" and "king", seldom are.
pub fn is_participle(word: Str) -> Bool { word.size > 5 and word.ends_with("ing") }

pub fn begins_list(word: Str) -> Bool {
  is_among("starring featuring including", word.lower_ascii())
}

// Whether a sentence that begins with this word has an introduction, as in "After the war, …".
pub fn begins_introduction(word: Str) -> Bool {
  is_among(subordinators, word.lower_ascii()) or is_preposition(word)
}

// Whether this word leans on the next one, so that a comma can't follow it.
pub fn leans_forward(word: Str) -> Bool {
  begins_introduction(word)
    or is_conjunction(word)
    or is_among("a an the his its their our my your who that is are", word.lower_ascii())
}

// Whether a noun usually follows this word. Unlike "the", it can also stand alone.
pub fn may_lead_noun(word: Str) -> Bool {
  lower = word.lower_ascii()
  is_among("this these those her", lower) or is_among(numbers, lower) or is_possessive(lower)
}

// "It's" and "let's" only look like possessives.
fn is_possessive(lower: Str) -> Bool {
  owner = without_apostrophe_s(lower)
  owner != lower
    and not is_among("it he she that there here what who where when why how let", owner)
}

// Whether this is one of the small words that hold a sentence together.
pub fn is_function_word(word: Str) -> Bool {
  is_determiner(word) or is_pronoun(word) or is_relative(word) or leans_forward(word)
}

pub fn is_capitalized(word: Str) -> Bool { word.first_chars(1).char_list().any(unicode.is_upper) }

// "iPhone" isn't, but "ex-FBI" is, since its capitals belong to another part.
pub fn is_lowercase(word: Str) -> Bool {
  letters = unicode.split_prefix_where(word, unicode.is_word_char).0.char_list()
  letters.first() is some(first) and unicode.is_lower(first) and not letters.any(unicode.is_upper)
}

// Leaves alone a word such as "iPhone", whose capitals are its own business.
pub fn capitalized(word: Str) -> Text {
  claim result.ends_with(word[word.first_chars(1).size..])

  initial = word.first_chars(1)
  if is_lowercase(word) { unicode.upper(initial) + word[initial.size..] } else { word }
}

pub fn is_article(word: Str) -> Bool { word is "a" | "an" | "A" | "An" }

// Whether "an" goes before this word, which depends on its sound.
pub fn takes_an(word: Str) -> Bool {
  lower = unicode.lower(word)
  head = without_apostrophe_s(word.cut_in(ascii_set("-.,")).0)
  if is_spelled_out(head) { return starts_with_any(lower, "a e f h i l m n o r s x") }
  if starts_with_any(lower, "hour honest honor honour heir 8 unim unin unid") { return true }
  if head is "11" | "18" or starts_with_any(lower, "11th 18th") { return true }
  if head.lower_ascii() is "one" | "once" { return false }
  starts_with_any(lower, "a e i o u é")
    and not starts_with_any(lower, "eu uni use usu uto uti ukr ura")
}

// "FBI" and "NYPD" are read letter by letter, and "NASA" isn't.
fn is_spelled_out(word: Str) -> Bool {
  is_in_capitals = is_capitalized(word) and not word.char_list().any(unicode.is_lower)
  is_in_capitals and (word.size <= 3 or word.find_in(ascii_set("AEIOU")) is none)
}

fn without_apostrophe_s(word: Str) -> Str {
  word.strip_suffix("'s") else word.strip_suffix("’s") else word
}

fn starts_with_any(word: Str, beginnings: Str) -> Bool {
  beginnings.words().any(beginning => word.starts_with(beginning))
}
