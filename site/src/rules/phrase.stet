// A phrase is a run of whole words that a version may leave out, or say more briefly.
import json { Json }
import ./wording { Wording }
import ./words

// The words from `from` up to, but not including, `to`.
pub data Span { from: Size, to: Size } where from < to

pub fn Span.has(self, place: Int) -> Bool { @from <= place < @to }

pub fn Span.contains(self, other: Span) -> Bool { @from <= other.from and other.to <= @to }

pub fn Span.surrounds(self, other: Span) -> Bool { @contains(other) and self != other }

// Whether the two share some words, though neither contains the other.
pub fn Span.crosses(self, other: Span) -> Bool {
  @from < other.from < @to < other.to or other.from < @from < other.to < @to
}

pub fn Span.word_count(self) -> Int { @to - @from }

// Each star doubles a phrase's worth, so that a few trifles can't crowd out what matters.
pub table Importance | stars: Int | points: u8 | label: Str {
  flourish           | 1          | 10         | "A flourish"
  minor              | 2          | 20         | "Nice to have"
  useful             | 3          | 40         | "Useful"
  major              | 4          | 80         | "Important"
  vital              | 5          | 160        | "Vital"
}

// What the writer wants at the join where the phrase has been dropped, or after its shorter
// wording.
pub table JoinMark | label: Str {
  automatic        | "Automatic"
  comma            | "Comma"
  no_comma         | "No comma"
  period           | "Period"
}

pub data Phrase {
  span: Span,
  is_optional: Bool = true,
  wordings: List<Text> = [],
  importance: Importance = :useful,
  join_mark: JoinMark = :automatic,
}

// Saved work has the names that these had when a comma was the only choice.
pub Phrase is Json { join_mark as "comma" }

pub JoinMark is Json {
  comma as "present"
  no_comma as "absent"
}

// What one version does with one phrase. `shorten` holds the index of a wording.
pub type Choice = keep | shorten(Size) | drop

pub fn Phrase.allows(self, choice: Choice) -> Bool {
  match choice {
    :keep => true
    :shorten(index) => index < @wordings.size and has_words(@wordings[index])
    :drop => @is_optional
  }
}

// What `allows` says, in a form that claims can use without looking at how words are split.
pub spec fn Phrase.offers(self, choice: Choice) -> Bool {
  opaque
  @allows(choice) returns _ and @allows(choice)
}

// A wording that's still blank isn't offered, or it would drop a phrase that isn't optional.
pub fn has_words(typed: Str) -> Bool { not words.split(Wording(typed).body).is_empty() }

pub fn Phrase.quote_wording(self, index: Size) -> Text {
  wording = words.trimmed(@wordings[index])
  if wording.is_empty() { "Blank wording {index + 1}" } else { "“{wording}”" }
}

pub fn Phrase.choices(self) -> List<Choice> {
  claim every choice: Choice { result.has(choice) == @offers(choice) }

  var choices: List<Choice> = [:keep]
  for index in 0..@wordings.size {
    invariant choices.size == index + 1 and choices[0] == :keep
    invariant every done in 0..index { choices[done + 1] == :shorten(done) }

    choices.push(:shorten(index))
  }

  choices.push(:drop)
  prove every choice: Choice {
    match choice {
      :shorten(index) => index >= @wordings.size or choices[index + 1] == choice
      else => choices.has(choice)
    }
  }

  choices.filter(choice => @allows(choice))
}
