import ../helpers { map, program_with, tom }

const two_phrases =
  "Mara comes home. [2 Her brother Tom has vanished|a|b|c]. [3 He left a map|a|b|c]."

// The wording with this index needs the other phrase, and is pinned on a screen of its own.
fn tied(wordings: [(Span, Size, Color)]) -> Ties {
  links = wordings.map(it => Link {
    phrase: it.0,
    wording: it.1,
    needed: if it.0 == tom { map } else { tom },
  })

  pins = wordings.map(it => Pin { phrase: it.0, screen: it.2, setting: :wording(it.1) })
  program_with(two_phrases, links, pins).ties
}

test "removing a wording takes just its own links and pins, and the others stay on theirs" {
  var ties =
    tied([(tom, 0, :amber), (tom, 1, :rose), (tom, 2, :aqua), (map, 1, :rose), (map, 2, :aqua)])
  ties.remove_wording(tom, 1)
  expect ties == tied([(tom, 0, :amber), (tom, 1, :aqua), (map, 1, :rose), (map, 2, :aqua)])
}

test "a link is named by its phrase, or by its wording" {
  blurb = program_with(two_phrases.replace("|b|", "| |")).blurb()
  expect [none, some(0), some(1)].map(
    wording => Link { phrase: map, wording, needed: tom }.label(blurb)
  ) == ["“He left a map”", "“a” (for “He left a map”)", "Blank wording 2 (for “He left a map”)"]
}
