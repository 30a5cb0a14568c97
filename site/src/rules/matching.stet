// Finds a description's phrases again in a corrected copy of it. Those in a sentence that hasn't
// changed are certain, and the rest are guessed from the words and pauses that the two texts share.
import diff
import unicode
import ./blurb { Blurb }
import ./phrase { Span }
import ./sentences
import ./words { Pause, Word }

// These count words and pauses.
const longest_correction = 2
const longest_chance_run = 2

// For each of the old words, a place among the new ones.
type Twins = List<Size?>

pub type Matching {
  before: Blurb,
  after: List<Word>,
  // How many words at each end of the text weren't pasted over.
  ahead: Size,
  behind: Size,
  in_unchanged_sentences: Twins,
  words: Twins,
  // These are for the pause that follows each word.
  pauses: Twins,
}

pub fn Matching.new(before: Blurb, after: [Word], ahead: Size, behind: Size) -> Matching {
  in_unchanged_sentences = match_sentences(before.words, after)
  var known = copy in_unchanged_sentences
  for place in 0..ahead { known[place] = known[place] else place }
  for back in 1..=behind {
    known[known.size - back] = known[known.size - back] else after.size - back
  }

  var origins = List<Size?>.filled(after.size, none)
  for place, twin in known {
    if twin is some(found) { origins[found] = place }
  }

  old_items = items_of(before.words, List.filled_by(known.size, it => known[it].map(_ => Size(it))))
  new_items = items_of(after, origins)
  var pauses = Twins.filled(known.size, none)
  for run in shared_runs(old_items.map(it => it.key), new_items.map(it => it.key)) {
    for offset in 0..run.size {
      (item, twin) = (old_items[run.before + offset], new_items[run.after + offset])
      edit twins = if item.key is :pause(_) { pauses } else { known }
      twins[item.place] = twin.place
    }
  }

  Matching { before, after, ahead, behind, in_unchanged_sentences, words: known, pauses }
}

// Where a phrase is in the copy, or none if it has gone.
pub fn Matching.follow(self, span: Span) -> Span? {
  if unchanged(@in_unchanged_sentences, span) is some(same) { return same }
  found = try if span.from <= @ahead and @words.size - @behind <= span.to {
    span_between(span.from, span.to + @after.size - @words.size)
  } else {
    @intact(span) else @replacement(span)
  }

  // What's left of it may be just a phrase that was nested in it.
  is_taken = @before.phrases.any(it => unchanged(@in_unchanged_sentences, it.span) == found)
  if is_taken { none } else { found }
}

fn span_between(from: Int, to: Int) -> Span? {
  if from < to { Span { from, to } } else { none }
}

// The same words, if they're all still side by side.
fn unchanged(twins: Twins, span: Span) -> Span? {
  from = try twins[span.from]
  for offset in 0..span.word_count() {
    if twins[span.from + offset] != from + offset { return none }
  }

  Span { from, to: from + span.word_count() }
}

// Words that a new ending parts aren't the phrase that they were, though they're side by side.
fn Matching.intact(self, span: Span) -> Span? {
  found = try unchanged(@words, span)
  for offset in 0..span.word_count() - 1 {
    if sentences.ends_at(@after, found.from + offset)
        != sentences.ends_at(@before.words, span.from + offset) {
      return none
    }
  }

  found
}

// All that stands where a rewritten phrase did. It's none if that can't be told from what has
// replaced the phrase's neighbors.
fn Matching.replacement(self, span: Span) -> Span? {
  kept = @words[span.from..span.to].filter_map(it => it)
  (start, end) = (@end_of_neighbor(span.from), @start_of_neighbor(span.to))
  is_enclosed = start is not none and end is not none
  if not is_enclosed and 2 * kept.size < span.word_count() { return none }
  begins = sentences.begins_at(@before.words, span.from)
  ends = sentences.ends_at(@before.words, span.to - 1)
  if kept.is_empty() and (begins or ends) and not @has_as_many_sentences_round(span) { return none }

  first_sentence = try @sentence_at(try (kept.min().map(it => Int(it)) else start))
  last_sentence = try @sentence_at(try (kept.max().map(it => Int(it)) else end.map(it => it - 1)))
  from = if begins {
    first_sentence.from
  } else {
    max(try (start else @words[span.from]), first_sentence.from)
  }

  to = if ends {
    last_sentence.to
  } else {
    min(try (end else @words[span.to - 1].map(it => it + 1)), last_sentence.to)
  }

  found = try span_between(from, to)
  has_others = @words.count(twin => twin is some(it) and found.has(it)) > kept.size
  if has_others { none } else { found }
}

// If one was added or cut between the nearest words that were found, nothing says which is which.
fn Matching.has_as_many_sentences_round(self, span: Span) -> Bool {
  var old_ends = 0, new_from = 0, new_to = @after.size
  for place, twin in @words {
    if twin is some(found) {
      if place >= span.to {
        new_to = found
        break
      }

      (old_ends, new_from) = (0, found)
    }

    if sentences.ends_at(@before.words, place) { old_ends += 1 }
  }

  old_ends == sentences.split(@after).count(it => new_from < it.to <= new_to)
}

fn Matching.sentence_at(self, place: Int) -> Span? {
  sentences.split(@after).first_where(it => it.has(place))
}

// Where the word or the pause that came just ahead of `place` ends in the copy.
fn Matching.end_of_neighbor(self, place: Size) -> Int? {
  if place == 0 { return 0 }
  (try (@pauses[place - 1] else @words[place - 1])) + 1
}

// Where the word at `place`, or the pause ahead of it, starts in the copy.
fn Matching.start_of_neighbor(self, place: Size) -> Int? {
  if @pauses[place - 1] is some(twin) { return twin + 1 }
  if place == @words.size { @after.size } else { try @words[place] }
}

// Pairs the words of each sentence that's once in each text, wherever it is.
fn match_sentences(before: [Word], after: [Word]) -> Twins {
  var twins = Twins.filled(before.size, none)

  // Marks can tell apart two sentences that have the same words, but they may be corrected too.
  for has_marks in [true, false] {
    new_spans = by_spelling(after, has_marks)
    for spelling, spans in by_spelling(before, has_marks) {
      [span] = spans else continue
      some([twin]) = new_spans.get(spelling) else continue
      for offset in 0..span.word_count() { twins[span.from + offset] = twin.from + offset }
    }
  }

  twins
}

fn by_spelling(all: [Word], has_marks: Bool) -> Map<List<Text>, List<Span>> {
  var spans = Map<List<Text>, List<Span>>()
  for span in sentences.split(all) {
    spelling = all[span.from..span.to].map(it => if has_marks {
      it.before + it.letters + it.after
    } else {
      it.letters
    })

    spans.get_or_insert(spelling, []).push(span)
  }

  spans
}

// What the texts are compared by. A word that's `known` already goes by its old place.
type Key = known(Size) | word(Text) | pause(Pause)

// A word, or the pause after it.
data Item { key: Key, place: Size }

fn items_of(all: [Word], origins: [Size?]) -> List<Item> {
  var items = List<Item>()
  for place, word in all {
    key = origins[place].map(it => Key.known(it)) else Key.word(unicode.lower(word.letters))
    items.push(Item { key, place })
    pause = if sentences.ends_at(all, place) { Pause.stop } else { word.pause }
    if pause != :unbroken { items.push(Item { key: :pause(pause), place }) }
  }

  items
}

// Some items in a row that both texts have, and where they start in each.
data Run { before: Int, after: Int, size: Int }

// How much was changed between this run and the next.
fn Run.distance_to(self, next: Run) -> Int {
  max(next.before - @before, next.after - @after) - @size
}

// Any two texts share a few words by chance. So a short run only counts if small corrections are
// all that part it from a longer one, from a known word, or from an end of the text.
fn shared_runs(before: [Key], after: [Key]) -> List<Run> {
  var groups: List<List<Run>> = [[Run { before: 0, after: 0, size: 0 }]]
  runs = shared_items(before, after).map(it => Run { before: it.0, after: it.1, size: 1 })
  for run in runs + [Run { before: before.size, after: after.size, size: 0 }] {
    edit group = groups[groups.size - 1]
    match group[group.size - 1].distance_to(run) {
      0 => group[group.size - 1].size += run.size
      distance if distance <= longest_correction => group.push(run)
      else => groups.push([run])
    }
  }

  var counted = List<Run>()
  for index, group in groups {
    is_sure = index == 0
      or index == groups.size - 1
      or group.any(
        run => run.size > longest_chance_run
          or before[run.before..][..run.size].any(key => key is :known(_))
      )
    if is_sure { counted.extend(group) }
  }

  counted
}

// Where two sentences begin alike, a beginning is paired with the one that goes on alike too.
fn shared_items(before: [Key], after: [Key]) -> List<(Int, Int)> {
  var pairs = List<(Int, Int)>()
  for change in diff.items(before, after) {
    :same(old_at, new_at) = change else continue
    beginning = sentence_so_far(before[..old_at])
    if before[old_at] is :word(_) and beginning == sentence_so_far(after[..new_at]) {
      size = beginning.size
      pairs.retain(pair => pair.0 < old_at - size and pair.1 < new_at - size)
      for back in reverse 1..=size { pairs.push((old_at - back, new_at - back)) }
    }

    pairs.push((old_at, new_at))
  }

  pairs
}

fn sentence_so_far(keys: [Key]) -> [Key] {
  keys[(keys.find_last_where(key => key == :pause(:stop)).map(at => at + 1) else 0)..]
}
