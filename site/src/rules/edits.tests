// What an edit of "Go far away." is taken for, and which of its letters are taken to be replaced.
// A "^" shows where the caret is left, and "far" was selected if `has_selection`.
fn edit_to(typed: Str, has_selection: Bool, is_pasted: Bool) -> (Kind, Text) {
  (before, text) = (Blurb("Go far away."), typed.replace("^", ""))
  selection = if has_selection { selection_between(3, 6) } else { none }
  input = Input { text, caret: typed.cut('^').0.size, selection, is_pasted }
  change = Edit(before, Blurb(text), input)
  (change.kind, before.text[change.start..change.end])
}

test edit_to {
  "Go fa^ away.", false, false    => (:key, "r")
  "Go f^ away.", true, false      => (:key_over_selection, "far")
  "Go far a^.", true, false       => (:key, "way")
  "Go on up^ away.", true, false  => (:several_words, "far")
  "Go fast^ away.", true, true    => (:paste, "far")
  "Go far up^ away.", false, true => (:paste, "")
  "Go fast away.^", false, true   => (:paste, "Go far away.")
}
