// Works out what was done to the description, from what its field reports.
import ./blurb { Blurb }

// Some bytes of the description.
pub data Selection { start: Int, end: Int } where start < end

// It's none if there's only a caret.
pub fn selection_between(start: Int, end: Int) -> Selection? {
  if start < end { Selection { start, end } } else { none }
}

// What the field reports after an edit.
pub data Input {
  text: Str,
  // Where the typing ended, which tells which of two like words is the new one.
  caret: Int,
  // What was selected before, since the new text may begin or end as that did.
  selection: Selection? = none,
  is_pasted: Bool = false,
}

// A phone's keyboard pastes as if it were typing, but `several_words` at once.
pub type Kind = key | key_over_selection | several_words | paste

// The bytes from `start` to `end` were replaced, and the text grew by `growth`.
pub data Edit { kind: Kind, start: Int, end: Int, growth: Int }

// `after` has the input's text.
pub fn Edit.new(before: Blurb, after: Blurb, input: Input) -> Edit {
  found = over_selection(before.text, input) else difference(before.text, input.text, input.caret)
  if not input.is_pasted {
    word_count = after.span_over(found.start, found.new_end())?.word_count() else 0
    return if word_count > 1 { Edit { ..found, kind: :several_words } } else { found }
  }

  if input.caret == found.new_end() { return Edit { ..found, kind: :paste } }

  // A browser's extension can put in a whole new text, with nothing selected.
  Edit { kind: :paste, start: 0, end: before.text.size, growth: found.growth }
}

pub fn Edit.new_end(self) -> Int { @end + @growth }

pub fn Edit.is_replacement(self) -> Bool { @start < @end and @start < @new_end() }

// Whether what it brings may be a corrected copy of what it replaces.
pub fn Edit.is_copy(self) -> Bool { @kind is :several_words | :paste }

// Where the caret would be if someone had just typed the difference.
pub fn caret_after(before: Str, after: Str) -> Int {
  difference(before, after, after.size).new_end()
}

// Returns none unless just the selection was replaced, by what's now ahead of the caret.
fn over_selection(before: Str, input: Input) -> Edit? {
  Selection { start, end } = try input.selection
  change = Edit { kind: :key_over_selection, start, end, growth: input.text.size - before.size }
  is_right = end <= before.size
    and start <= input.caret
    and input.caret == change.new_end()
    and input.text.bytes.starts_with(before.bytes[..start])
    and input.text.bytes.ends_with(before.bytes[end..])
  if is_right { change } else { none }
}

fn difference(before: Str, after: Str, caret: Int) -> Edit {
  growth = after.size - before.size
  start = before.common_prefix(after).first_bytes(max(caret - max(growth, 0), 0)).size
  unchanged_end = before[start..].common_suffix(after[start..])
  Edit { kind: :key, start, end: before.size - unchanged_end.size, growth }
}
