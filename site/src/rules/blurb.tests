import ../helpers { quotes }
import ./notation { parse }

fn over(from: Size, to: Size) -> Phrase { Phrase { span: Span { from, to } } }

test "phrases are kept in reading order, with the outer one first" {
  blurb = Blurb("one two, three four.", [over(3, 4), over(1, 2), over(1, 4), over(0, 1)])
  expect quotes(blurb) == ["one", "two, three four", "two", "four"]
}

test "a phrase can't repeat another, cross one, or run past the end" {
  var blurb = Blurb("one two three four", [over(1, 3)])
  expect not blurb.mark(each(over(1, 3), over(0, 2), over(2, 4), over(3, 5)))
  expect blurb.phrases == [over(1, 3)]
}

test "a wording earns between half and all of its phrase's points" {
  blurb = parse("She [3! cannot win|fails|is not going to win| ].")
  phrase = blurb.phrases[0]
  expect phrase.choices() == [:keep, :shorten(0), :shorten(1)]
  expect phrase.choices().map(choice => blurb.points(phrase, choice)) == [40, 30, 39]
}

test "the notation gives stars, wordings and nesting" {
  blurb = parse("Mara, [4 a [1 retired] detective|a cop], returns.")
  expect blurb.text == "Mara, a retired detective, returns."
  expect blurb.phrases == [
    Phrase { ..over(1, 4), importance: :major, wordings: ["a cop"] },
    Phrase { ..over(2, 3), importance: :flourish },
  ]
  expect blurb.full_points() == 90
}

test "a phrase is quoted with both marks of a pair, or neither" {
  blurb = parse("By [3 the makers of “[3 Night Shift]”], [3 (so far) unseen].")
  expect quotes(blurb) == ["the makers of “Night Shift”", "Night Shift", "(so far) unseen"]
}

test "phrases that have the same words are told apart by name" {
  blurb = parse("A [3 very] old and [3 [3 very] tired] spy.")
  expect blurb.phrases.map(it => blurb.name_of(it.span))
    == ["“very” (1 of 2)", "“very tired”", "“very” (2 of 2)"]
}
