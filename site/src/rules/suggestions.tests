import ../helpers { quotes }
import ./notation { parse }

fn suggested(marked: Str) -> List<Text> { quotes(with_suggestions(parse(marked))) }

test "introductions, asides, fillers and later sentences are suggested" {
  expect suggested("In 1962, Mara (Ann Lee), a very tired spy, quits. Tom—her boss—objects.")
    == ["In 1962", "Ann Lee", "a very tired spy", "very", "Tom—her boss—objects", "her boss"]
  expect suggested("She visits Skerra, where he died.") == ["where he died"]
  expect suggested(each("", "Mara, Tom and Ann quit.")) == []
}

test "sentences are found where a no-break space is the first of two" {
  expect suggested("Mara comes home.\u{a0} Her brother is gone.\u{a0} He left a map.")
    == ["Her brother is gone", "He left a map"]
}

test "the writer's own phrases aren't touched" {
  blurb = parse("Mara, a [5! spy, quits] [4 very] fast.")
  expect with_suggestions(blurb) == blurb
}

test "any text can be given suggestions" (text: Text) {
  expect with_suggestions(Blurb(text)).text == text
}
