import ./choosing
import ./notation { parse }
import ./phrase { Choice }

fn highlighted(choices: [Choice], phrase: Int) -> Text {
  blurb = parse("Zoë—[3 an [1 old] spy|a cop], returns.")
  line = mending.mend(blurb, choosing.choose(blurb, choices))
  Stretches { before, inside, after } = stretches_of(line, blurb.phrases.get(phrase)?.span)
  "{before}<{inside}>{after}"
}

test highlighted {
  [:keep, :keep], 0       => "Zoë—<an old spy,> returns."
  [:keep, :keep], 1       => "Zoë—an <old> spy, returns."
  [:keep, :drop], 1       => "Zoë—a<> spy, returns."
  [:shorten(0), :drop], 0 => "Zoë—<a cop,> returns."
  [:shorten(0), :drop], 1 => "Zoë—a cop,<> returns."
  [:keep, :keep], 2       => "Zoë—an old spy, returns.<>"
}
