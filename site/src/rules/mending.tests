import ./notation { parse }
import ./phrase { Choice, JoinMark, Phrase }
import ./samples
import ./wording

// Every join gets the same choice of mark.
fn cut(marked: Str, join_mark: JoinMark = :automatic, mends_articles: Bool = true) -> Text {
  parsed = parse(marked.replace("[", "[3 "))
  shortest(Blurb(parsed.text, parsed.phrases.map(it => Phrase { ..it, join_mark }), mends_articles))
}

// Shortens every phrase that has a wording, and drops the rest.
fn shortest(blurb: Blurb) -> Text {
  choices =
    blurb.phrases.map(it => if it.wordings.is_empty() { Choice.drop } else { Choice.shorten(0) })
  text_of(mend(blurb, choosing.choose(blurb, choices)))
}

fn with_join_mark(take blurb: Blurb, phrase: Phrase, join_mark: JoinMark) -> Blurb {
  blurb.revise(Phrase { ..phrase, join_mark })
  blurb
}

test "an aside takes its commas, dashes or brackets with it" {
  expect cut("Mara, [a detective], returns.") == "Mara returns."
  expect cut("Mara—[now sixty]—returns.") == "Mara returns."
  expect cut("Mara – [now sixty] – returns.") == "Mara returns."
  expect cut("Mara ([Ann Lee]) returns.") == "Mara returns."
  expect cut("Mara [Voss], [a detective], [aged sixty], returns.") == "Mara returns."
  expect cut("But, [in the end], she stays.") == "But she stays."
}

test "a comma stays where the sentence still needs it" {
  expect cut("When Tom vanishes, [without warning], Mara returns.")
    == "When Tom vanishes, Mara returns."
  expect cut("When Tom vanishes [at sea], she returns.") == "When Tom vanishes, she returns."
  expect cut("She visits Skerra, [an island], where he died.")
    == "She visits Skerra, where he died."
  expect cut("After a storm, [three] sisters meet.") == "After a storm, sisters meet."
  expect cut("Mara ([Ann Lee]), a spy, [finally] returns.") == "Mara, a spy, returns."
}

test "a list closes up round a missing item" {
  expect cut("A tale of [love], loss and hope.") == "A tale of loss and hope."
  expect cut("A tale of love, [loss] and hope.") == "A tale of love and hope."
  expect cut("A tale of love, [loss], and hope.") == "A tale of love and hope."
  expect cut("A tale of love, [war], loss and hope.") == "A tale of love, loss and hope."
  expect cut("A tale of love, war, [loss], and hope.") == "A tale of love, war, and hope."
  expect cut("It stars [Ann Lee], Bo Kim and Cy Ray.") == "It stars Bo Kim and Cy Ray."
  expect cut("A [dark], funny tale.") == "A funny tale."
  expect cut("A dark, [funny] tale.") == "A dark tale."
}

test "every sentence still ends, and begins with a capital" {
  expect cut("[After the war], émigrés return, [for good].") == "Émigrés return."
  expect cut("She runs. [He hides!] [Soon], they meet [again]?") == "She runs. They meet?"
  expect cut("[Sadly], iPhones win. [Then more]") == "iPhones win."
  expect cut("she runs. [soon], they meet, [at last]") == "she runs. they meet"
  expect cut("She returns [home. She is there] to fight.") == "She returns to fight."
}

test "a sentence gets its capital whatever name it, or the description, begins with" {
  expect cut("[In 1946], post-WWII Berlin starves.") == "Post-WWII Berlin starves."
  expect cut("de Niro runs. [Soon], they meet.") == "de Niro runs. They meet."
}

test "the word that's left at the start of a sentence takes over its capital" {
  ahead = each("", "Go. ", "de Niro runs. ", "…and so on! ", "12 go. ", "ex-FBI men go? ")
  for (typed, shown) in [
    ("they", "They"),
    ("“they”", "“They”"),
    ("well-off", "Well-off"),
    ("ex-FBI", "Ex-FBI"),
    ("mid-Atlantic", "Mid-Atlantic"),
    ("d’Artagnan's", "D’Artagnan's"),
    ("and/OR", "And/OR"),
    ("iPhone", "iPhone"),
    ("eBay-like", "eBay-like"),
  ] {
    expect cut("{ahead}[Soon], {typed} folk meet.") == "{ahead}{shown} folk meet."
    expect cut("{ahead}[Some|{typed}] folk meet.") == "{ahead}{shown} folk meet."
    expect cut("{ahead}Run [far], {typed} folk.", :period) == "{ahead}Run. {shown} folk."
  }
}

test "the stronger of two pauses is left" {
  expect cut("One rule, [above all]: never look.") == "One rule: never look."
  expect cut("He lies; [however], she knows.") == "He lies; she knows."
  expect cut("Mara—[tired], angry—returns.") == "Mara—angry—returns."
}

test "quotations and brackets stay in pairs" {
  expect cut("They call it “[the] Deep [One].” Run.") == "They call it “Deep.” Run."
  expect cut("They fear it, [the “Deep One].” Run.") == "They fear it. Run."
  expect cut("Mara ([played by] Ann [Lee]), a spy, runs.") == "Mara (Ann), a spy, runs."
  expect cut("See [the shark film|“Jaws”], [the heist film|“Heat”] and more.")
    == "See “Jaws”, “Heat” and more."
}

test "a Spanish question or exclamation keeps its opening mark while any of it is shown" {
  expect cut("¿[Pero] quién lo mató?") == "¿Quién lo mató?"
  expect cut("¡[Muy] pronto!") == "¡Pronto!"
  expect cut("¿[Pero quién|Quién] lo mató?") == "¿Quién lo mató?"
  expect cut("Mara vuelve. ¿[Quién lo mató]? Nadie lo sabe.") == "Mara vuelve. Nadie lo sabe."
}

test "questions and brackets open in the order that they were typed" {
  expect cut("([Ana dice] ¡[muy] pronto!)") == "(¡Pronto!)"
  expect cut("¿([Pero] quién) lo mató?") == "¿(Quién) lo mató?"
  expect cut("¿¡[Pero] qué dices!?") == "¿¡Qué dices!?"
}

test "a question's opening mark is shown once, whichever of a wording and the description has it" {
  for wording in ["¿Quién", "Y ¿quién", "¿…Quién", "“¿Quién”"] {
    expect cut("¿[Pero quién|{wording}] fue?") == "{wording} fue?"
    expect cut("[Pero, ¿quién|{wording}] fue?") == "{wording} fue?"
  }

  expect cut("¿[Pero] [quién|¿Quién] fue?") == "¿Quién fue?"
  expect cut("[Quién lo mató|¿Quién fue?].") == "¿Quién fue?"
  expect cut("¿Dijo [eso|el “¿qué?” suyo] ayer?") == "¿Dijo el “¿qué?” suyo ayer?"
  expect cut("[Oye] Tom,¿quién [lo] mató?") == "Tom,¿quién mató?"
  expect cut("[Tom,¿quién] lo mató?") == "¿Lo mató?"
}

test "a question runs to its own closing mark, or else to the end of its sentence" {
  expect cut("¿[Es el Sr. Gil] el asesino?") == "¿El asesino?"
  expect cut("¿[Viste “Why?”] ayer?") == "¿Ayer?"
  expect cut("¡¡[Muy] pronto!! ¿[Y] [Tom]? Mara, ¿[de verdad] vienes?")
    == "¡¡Pronto!! Mara, ¿vienes?"
  expect cut("¡[Pero] qué haces? [Hoy] Mara vuelve.") == "¡Qué haces? Mara vuelve."
  expect cut("¡[Muy pronto]. Mara vuelve.") == "Mara vuelve."
}

test "the word after an opening question mark is never taken to go on a sentence, or for an article" {
  expect cut("Mara vuelve [hoy]. ¿y Tom?") == "Mara vuelve. ¿Y Tom?"
  expect cut("¿A [la bella] Italia?") == "¿A Italia?"
}

// Each of these words is kept, dropped, shortened, or dropped in one phrase with the word before.
type Treatment = keep | drop | shorten | drop_with_last

test "whatever is cut, an opening question mark is just where an opening quotation mark would be" (
  treatments: [Treatment; 7],
  first: u8,
  length: u8,
) {
  from = first % 7
  to = from + length % (7 - from)
  var marked = ""
  for place, word in ["Hoy", "Mara", "dice", "que", "Tom", "vuelve", "solo"] {
    treatment = treatments[place]
    is_dropped = treatment is :drop | :drop_with_last
    if place == from { marked.add("<") }
    if treatment != :keep
        and not (treatment == :drop_with_last
          and place > 0
          and treatments[place - 1] is :drop | :drop_with_last) {
      marked.add("[")
    }

    marked.add(if treatment == :shorten { "{word}|ya no]" } else { word })
    if is_dropped and treatments.get(place + 1) != :drop_with_last { marked.add("]") }
    marked.add(if place == to { "> " } else { " " })
  }

  quoted = cut(marked.replace("<", "«").replace(">", "»"))
  for (opener, closer) in [("¿", "?"), ("¡", "!"), ("¡¿", "?!"), ("(¿", "?)"), ("¿“", "”?")] {
    asked = cut(marked.replace("<", opener).replace(">", closer))
    expect without_closers(asked) == without_closers(quoted).replace("«", opener)
  }
}

// The endings, and the capitals that follow them, are mended by other rules.
fn without_closers(text: Str) -> Text {
  unicode.split_where(text.lower_ascii(), char => char is '?' | '!' | ')' | '”' | '»').join("")
}

test "a wording's brackets are its own, whatever those beside it are like" {
  (opener, closer) = each(("“", "”"), ("\"", "\""), ("(", ")"), ("«", "»"))
  titles = ["Up", "Go!", "Jaws", "Heat", "Up 2"].map(it => opener + it + closer)
  for one in titles {
    for other in titles {
      for marked in [
        "[this|{one}] [that|{other}] too",
        "[this|{one}] [and] [that|{other}] too",
        "{one} [that|{other}] too",
      ] {
        expect cut(marked) == "{one} {other} too"
      }

      expect cut("[{one} film|{other}] too") == "{other} too"
    }
  }
}

test "an abbreviation's period is neither lost nor doubled" {
  expect cut("She meets Dr. [Ann] Lee.") == "She meets Dr. Lee."
  expect cut("She flees the U.S. [for good].") == "She flees the U.S."
  expect cut("She lands [in the U.S.] The hunt begins.") == "She lands. The hunt begins."
  expect cut("Is she [in the U.S.]? He is.") == "Is she? He is."
  expect cut("Is she in the U.S.? [He is.]") == "Is she in the U.S.?"
  expect cut("(She's in L.A.) [He isn't.] Watch.") == "(She's in L.A.) Watch."
}

test "an article agrees with its new neighbor" {
  expect cut("A [retired] astronaut has an [odd] dream.") == "An astronaut has a dream."
  expect cut("It's a [very] honest, an [utterly] unique tale.") == "It's an honest, a unique tale."
  expect cut("[Now] a [young] FBI agent tries plan A [once] again.")
    == "An FBI agent tries plan A again."
  expect cut("A [lowly] Élysée aide meets a [rich] émigré.") == "An Élysée aide meets an émigré."
}

test "the A that ends a name in a wording isn't taken for an article" {
  expect cut("[Italy's top league|Serie A] opens.") == "Serie A opens."
}

test "an article that ends a wording is mended just as it is in the description" {
  (ahead, article) = (each("", "Go. ", "Go to ", "Go, ", "Go: "), each("a", "an", "A", "An"))
  for lead in ["", "Plan ", "Stop. ", "Well, "] {
    for next in ["opens", "closes"] {
      expect cut("{ahead}[That one|{lead}{article}] {next}.").lower_ascii()
        == cut("{ahead}{lead}{article} [soon] {next}.").lower_ascii()
    }
  }
}

test "a word in capitals with no vowel is read letter by letter" {
  expect cut("An [ambitious] NYPD detective meets a [brave] NASA pilot.")
    == "An NYPD detective meets a NASA pilot."
}

const letter_names = "A:ay B:bee C:see D:dee E:ee F:ef G:jee H:aitch I:eye J:jay K:kay L:el M:em "
  + "N:en O:oh P:pee Q:cue R:ar S:ess T:tee U:you V:vee W:double X:ex Y:why Z:zee"

test "any initials take the article of their first letter's name" {
  (typed, suffix) = (each("a", "an"), each("", "-led", "'s", "’s"))
  for entry in letter_names.words() {
    (letter, name) = (entry[..1], entry[2..])
    article = if "aeiou".has(name[0]) { "an" } else { "a" }
    for rest in ["B", "IA", "YPD", "2D2", "SNBC"] {
      if rest.size > 2 and "AEIOU".contains(letter) { continue }
      word = "{letter}{rest}{suffix}"
      expect cut("Meet {typed} [odd] {word} team.") == "Meet {article} {word} team."
    }
  }
}

test "other words in capitals, and others with no vowel, are read as words" {
  word = each("NASA", "FEMA", "MIDI", "SOHO", "HULU", "UNICEF", "Lynx", "myth", "Mỹ", "L'Oréal")
  expect cut("Meet an [odd] {word} team.") == "Meet a {word} team."
}

test "with the switch off, an article can only gain a capital" {
  (typed, capital) = each(("a", "A"), ("an", "An"))
  next = each("Italia", "Roma", "NYPD")
  expect cut("[Hoy] {typed} [la] {next}, [hacia|{typed}] {next}.", mends_articles: false)
    == "{capital} {next}, {typed} {next}."
}

test "a shorter wording is fitted into the sentence" {
  expect cut("[A former police officer|an ex-cop] returns.") == "An ex-cop returns."
  expect cut("He meets a [former officer|ex-cop]—and runs.") == "He meets an ex-cop—and runs."
  expect cut("Mara ([played by Ann Lee|Ann Lee]) runs.") == "Mara (Ann Lee) runs."
  expect cut("[She has to fight to live|Will she live?]. Watch.") == "Will she live? Watch."
}

test "a wording's last mark doesn't end a sentence that went on" {
  expect cut("Dana moves to [Los Angeles|L.A.] to find her sister.")
    == "Dana moves to L.A. to find her sister."
  expect cut("It's cats [versus|vs.] dogs.") == "It's cats vs. dogs."
  expect cut("[Episode|Ep.] one begins.") == "Ep. one begins."
  expect cut("She wins [a quiz show|Jeopardy!] and retires.") == "She wins Jeopardy! and retires."
  expect cut("She lives on [Sunset Blvd.|the Blvd.] with Tom.")
    == "She lives on the Blvd. with Tom."
}

test "a wording's last mark doesn't swallow what was typed after the phrase" {
  expect cut("In [the United States|the U.S.], two spies marry.") == "In the U.S., two spies marry."
  expect cut("Can she make it in [Los Angeles|L.A.]? Watch.") == "Can she make it in L.A.? Watch."
  expect cut("“Why [Los Angeles|L.A.]?” he asks.") == "“Why L.A.?” he asks."
  expect cut("Dana moves (to [Los Angeles|L.A.]). Watch.") == "Dana moves (to L.A.). Watch."
}

test "a wording's last mark isn't doubled" {
  expect cut("Dana moves to [Los Angeles|L.A.]. [Soon], trouble follows.")
    == "Dana moves to L.A. Trouble follows."
  expect cut("Dana moves to [Los Angeles|L.A.] [to act].") == "Dana moves to L.A."
  expect cut("She wins [a quiz show|Jeopardy!] [at last]!") == "She wins Jeopardy!"
  expect cut("She wins [the quiz Jeopardy!|Jeopardy!], twice.") == "She wins Jeopardy!, twice."
  expect cut("On [Sunset Blvd.|the Blvd.], she acts.") == "On the Blvd., she acts."
}

const plain_wordings: List<Text> = ["town", "“town”", "the (old) town"]

const dotted_wordings: List<Text> = [
  "L.A.", "vs.", "Ep.", "Jr.", "plan B.", "“L.A.”", "so…", "so...",
]

const loud_wordings: List<Text> = ["Yahoo!", "who?", "what?!", "L.A.?", "“Yahoo!”", "“love”?"]

test "in a sentence that goes on, any wording just takes the place of its phrase" {
  (opener, closer) = each(("", ""), ("(", ")"), ("“", "”"))
  gap = each("{closer} ", "{closer}, ", ",{closer} ", "{closer}; ", "{closer}: ", "{closer}—")
  for wording in plain_wordings + dotted_wordings + loud_wordings {
    // Mending never puts a comma between two closing marks that it has supplied.
    shown_gap = if wording == "“town”" and gap == ",{closer} " { "{closer}, " } else { gap }
    for next in ["to", "two", "spies", "Ann", "The", "9"] {
      expected = "See {opener}{wording}{shown_gap}{next} go."
      expect cut("See {opener}[the city|{wording}]{gap}{next} go.") == expected
      expect cut("See {opener}[the city|{wording}]{gap}[all of us|{next}] go.") == expected
    }
  }
}

test "at the end of a sentence, any wording leaves it one closing mark" {
  (mark, dropped) = (each(".", "?", "!"), each("", " [at last]"))
  for wording in plain_wordings + dotted_wordings + loud_wordings {
    is_replaced = loud_wordings.has(wording) or (mark == "." and dotted_wordings.has(wording))
    ending = if is_replaced { "" } else { mark }
    expect cut("See [the city|{wording}]{dropped}{mark} [Soon], we go.")
      == "See {wording}{ending} We go."
  }
}

test "a wording's opening mark is shown at the join ahead of it" {
  for mara in ["Mara", "Mara,"] {
    expect cut("{mara} [who was a detective|, an ex-cop,] returns.") == "Mara, an ex-cop, returns."
    expect cut("{mara} [who was a detective|—an ex-cop—] returns.") == "Mara—an ex-cop—returns."
    expect cut("{mara} [who was a detective|— an ex-cop —] returns.")
      == "Mara — an ex-cop — returns."
  }

  expect cut("She wants one thing [and that is revenge|: revenge].")
    == "She wants one thing: revenge."
  expect cut("She meets Sam Cole Jr. [who is a spy|, a spy].") == "She meets Sam Cole Jr., a spy."
}

test "only Period overrules a wording's opening mark" {
  blurb = parse("She runs [3 far] [3 and he follows|; he follows].")
  expect JoinMark.all.map(join_mark => shortest(with_join_mark(blurb, blurb.phrases[0], join_mark)))
    == [
      "She runs; he follows.",
      "She runs; he follows.",
      "She runs; he follows.",
      "She runs. He follows.",
    ]
}

test "a wording's opening mark doesn't begin a sentence or a bracket" {
  expect cut("She runs. [But he follows her|, he follows].") == "She runs. He follows."
  expect cut("She sees Mara ([who was a detective|, an ex-cop]) again.")
    == "She sees Mara (an ex-cop) again."
}

test "a wording keeps the ellipsis that it begins with, but not the period" {
  expect cut("She locks the door [and waits for the morning|…and waits].")
    == "She locks the door …and waits."
  expect cut("She runs [and he follows|. he follows].") == "She runs he follows."
}

// Each is as it's typed at the start of a wording, and as it's shown between two words.
const opening_marks: List<(Text, Text)> = [
  (", ", ", "), (",", ", "), (" , ", ", "), ("; ", "; "), (":", ": "), ("—", "—"), ("— ", " — "),
  (" —", " — "), ("--", "--"), ("-- ", " -- "), ("---", "---"), ("–", "–"), ("– ", " – "),
  ("- ", " - "),
]

test "any opening mark replaces any pause, and the word before keeps what's its own" {
  (typed, shown) = opening_marks[each(0..opening_marks.size)]
  for (last, kept) in [
    ("Ana", "Ana"),
    ("Al Jr.", "Al Jr."),
    ("Yahoo!", "Yahoo!"),
    ("“Why?”", "“Why?”"),
    ("(Ana)", "(Ana)"),
    ("“Ana [Ruiz]”", "“Ana”"),
    ("[Los Angeles|L.A.]", "L.A."),
    ("[Ana Ruiz|Ana,]", "Ana"),
    ("[a quiz|Jeopardy!—]", "Jeopardy!"),
  ] {
    for gap in [" ", ", ", "; ", ": ", "—", " – ", " [too] ", ", [too], ", " [too]: "] {
      for join_mark in [JoinMark.automatic, :comma, :no_comma] {
        marked = parse("See {last}{gap}[who spies|{typed}a “spy”].".replace("[", "[3 "))
        blurb = Blurb(marked.text, marked.phrases.map(it => Phrase { ..it, join_mark }))
        expect shortest(blurb) == "See {kept}{shown}a “spy”."
      }
    }
  }
}

test "where an opening mark is left out, the version is just as it would be without it" {
  (typed, shown) = opening_marks[each(0..opening_marks.size)]
  for frame in [
    "#.",
    "[Soon], #.",
    "Go. #.",
    "go. [soon] #.",
    "Go [far]? [Soon] #.",
    "“Go!” #.",
    "Go. — #.",
    "Go [far]. — #.",
    "See (#) too.",
    "See, “#” too.",
    "See a ([the] #) too.",
    "See \"Ana\" '#' too.",
  ] {
    for join_mark in JoinMark.all {
      // Comma takes away the period that's ahead of a dash, so that no sentence starts there.
      is_shown = join_mark == :comma and frame == "Go [far]. — #."
      expect cut(frame.replace("#", "[Ann Lee|{typed}elk]"), join_mark)
        == if is_shown {
          "Go{shown}elk."
        } else {
          cut(frame.replace("#", "[Ann Lee|elk]"), join_mark)
        }
    }
  }

  expect cut("Go [far], [then go|{typed}on].", :period) == "Go. On."
  expect cut("Go [far off|far] [then go|{typed}on].", :period) == "Go far. On."
}

test "an opening mark is shown inside a bracket, and ahead of the wording's own" {
  (typed, shown) = opening_marks[each(0..opening_marks.size)]
  expect cut("See (Ana [who spies|{typed}a spy]) go.") == "See (Ana{shown}a spy) go."
  expect cut("See it [which is “Jaws”|{typed}“Jaws”].") == "See it{shown}“Jaws”."
  expect cut("See it [(the film) now|{typed}now].") == "See it{shown}now."
}

test "a dash that ends a wording has a space on both sides, or on neither" {
  (typed, shown) = each(
    ("—", "—"),
    (" —", " — "),
    ("— ", " — "),
    ("--", "--"),
    (" -- ", " -- "),
    ("–", "–"),
    (" –", " – "),
    (" -", " - "),
  )
  for last in ["a spy", "Al Jr.", "Yahoo!", "“a spy”", "“love”?"] {
    for gap in [" ", ", ", "—", " — ", " [too] "] {
      expect cut("See [Ana|{last}{typed}]{gap}then go.") == "See {last}{shown}then go."
    }

    expect cut("See [Ana|{last}{typed}]. Go.") == cut("See [Ana|{last}]. Go.")
  }
}

test "an en dash that touches a digit is the number's" {
  expect cut("It falls to [five below|–5] in [every year since|1990–] too.")
    == "It falls to –5 in 1990– too."
}

test "an opening ellipsis is shown as it was typed wherever its wording is, and ends nothing" {
  ellipsis = each("…", "...", "… ", "... ", "....")
  for (wording, begun) in [
    ("#and on", "#And on"),
    ("#45 more", "#45 more"),
    ("#“and” on", "#“And” on"),
    ("“#and on”", "“#And on”"),
  ] {
    (lower, upper) = (wording.replace("#", ellipsis), begun.replace("#", ellipsis))
    for ahead in ["Go ", "Go, ", "Go—", "Go Jr. "] {
      expect cut("{ahead}[so far|{lower}] now.") == "{ahead}{lower} now."
    }

    expect cut("Go ([so far|{lower}]) now.") == "Go ({lower}) now."
    expect cut("Go [so far|; {lower}] now.") == "Go; {lower} now."
    expect cut("[So far|{lower}] now.") == "{upper} now."
    expect cut("Go. [So far|{lower}] now.") == "Go. {upper} now."
  }
}

test "a wording is warned about just when it loses the period, ! or ? that it begins with" {
  (ahead, marks) = (each("", " ", ", ", "—", "("), each("", ".", "..", "...", "…", "!", "?", "?!"))
  for rest in ["NET", "45", "élan", " he goes", "“so”"] {
    typed = ahead + marks + rest + if ahead == "(" { ")" } else { "" }
    is_lost = not cut("Go [far away|{typed}] now").contains(marks + rest) and marks != ""
    expect wording.Wording(typed).has_stray_ending() == is_lost
  }
}

test "the writer can overrule the comma" {
  marked = parse("When Mara, [3 a spy], Tom and I [3 all] meet.")
  blurb = Blurb(marked.text, [
    Phrase { ..marked.phrases[0], join_mark: :no_comma },
    Phrase { ..marked.phrases[1], join_mark: :comma },
  ])
  expect text_of(mend(blurb, choosing.choose(blurb, [:drop, :drop])))
    == "When Mara Tom and I, meet."
}

test "Period ends a sentence that the page takes to go on" {
  credits = "Starring Ana Ruiz [and Sam Cole Jr.] Contains strong language."
  expect cut(credits, :period) == "Starring Ana Ruiz. Contains strong language."
  expect cut("She moves to L.A. [Soon], trouble follows.", :period)
    == "She moves to L.A. Trouble follows."
  expect cut("She joins the [U.S.] Navy.") == "She joins the Navy."
  expect cut("Go to [Los Angeles|L.A.], then home.", :period) == "Go to L.A. Then home."
  expect cut("Starring Ana, [and Sam]", :period) == "Starring Ana."
  expect cut("de Niro runs [far], we hide.", :period) == "de Niro runs. We hide."
  expect cut("she runs [far], we hide.", :period) == "she runs. we hide."
}

test "Period changes nothing where a sentence ends, or at the start" {
  marked = each(
    "[Soon], trouble follows.",
    "[Plan] A [once] again.",
    "Go. [Plan] A [once] again.",
    "Will she [ever]? [Soon], we'll know.",
    "Will she see [Los Angeles|L.A.]? Watch.",
    "They call it “Deep [One].” Run.",
    "[Everything].",
  )
  blurb = parse(marked.replace("[", "[3 "))
  expect shortest(with_join_mark(blurb, blurb.phrases[0], :period)) == cut(marked)
}

test "however the page guesses, some choice at the join ends the sentence with one mark" {
  (last, ended) = each(
    ("Ana", "Ana."),
    ("Ana,", "Ana."),
    ("Ana;", "Ana."),
    ("Ana –", "Ana."),
    ("Ana.", "Ana."),
    ("her", "her."),
    ("L.A.", "L.A."),
    ("Elm St.", "Elm St."),
    ("Yahoo!", "Yahoo!"),
    ("(Al Jr.)", "(Al Jr.)."),
    ("[Ana Ruiz|Ana]", "Ana."),
    ("[the episode|the ep.]", "the ep."),
    ("[a quiz|Jeopardy!]", "Jeopardy!"),
  )
  for dropped in [
    "[and Sam Jr.]", "[in the U.S.]", "[on Elm St.]", "[and Malcolm X.]", "[too],", "[too]:",
  ] {
    for (next, begun) in [
      ("Contains", "Contains"), ("émigrés", "Émigrés"), ("12", "12"),
      ("[many|a] [big] elk", "An elk"), ("A [big] elk", "An elk"),
    ] {
      blurb = parse("See {last} {dropped} {next} too.".replace("[", "[3 "))
      omitted = blurb.phrases[last.count("[")]
      versions = JoinMark.all.map(join_mark => shortest(with_join_mark(blurb, omitted, join_mark)))
      expect versions.has("See {ended} {begun} too.")
    }
  }
}

test "a comma that only looks like a list's is kept" {
  expect cut("Mara [Voss], 42, returns.") == "Mara, 42, returns."
  expect cut("She vanishes [again], leaving Tom and Ann.") == "She vanishes, leaving Tom and Ann."
  expect cut("When he dies [again], Mara and Ann search.") == "When he dies, Mara and Ann search."
  expect cut("Love, loss [itself], war and hope.") == "Love, loss, war and hope."
  expect cut("Starring [Ann], Bo and Cy.") == "Starring Bo and Cy."
  expect cut("The twins, [both of them spies], bring cake.") == "The twins bring cake."
}

test "a comma isn't stranded after a determiner, a number or a possessive" {
  expect cut("This [gripping], award-winning series returns.")
    == "This award-winning series returns."
  expect cut("Three [young], ambitious lawyers clash.") == "Three ambitious lawyers clash."
  expect cut("Mara's [quiet], ordinary life ends.") == "Mara's ordinary life ends."
  expect cut("Mara’s [quiet], ordinary life ends.") == "Mara’s ordinary life ends."
  expect cut("A mother of two [young boys], Ann joins the police.")
    == "A mother of two, Ann joins the police."
  expect cut("He finds her [at last], and they marry.") == "He finds her, and they marry."
}

const noun_leads = "this these those her one two three four five six seven eight nine ten "
  + "This Her Ten Mara's Mara’s MARA'S town's everyone's"

test "after any such word, an omission takes its comma, unless a name or a small word is next" {
  omission = each("[calm]", "[very calm]", "[calm], [quiet]", "[calm] [quiet]", "[“so” calm]")
  for lead in noun_leads.words() {
    for next in ["plain", "well-known", "élite", "1950s"] {
      marked = "Meet {lead} {omission}, {next} folk."
      expect cut(marked) == "Meet {lead} {next} folk."
      expect cut(marked, join_mark: :comma) == "Meet {lead}, {next} folk."
      expect cut("Meet [all of the|{lead}] {omission}, [Dull|{next}] folk.") == cut(marked)
    }

    for next in ["Ann", "Émile", "and", "she", "the", "with", "who", "when"] {
      marked = "Meet {lead} {omission}, {next} folk."
      expect cut("Meet {lead} [calm], {next} folk.") == "Meet {lead}, {next} folk."
      expect cut(marked) == cut("Meet folks {omission}, {next} folk.").replace("folks", lead)
      expect cut(marked, join_mark: :no_comma) == "Meet {lead} {next} folk."
    }
  }
}

test "that rule leaves other words and other punctuation alone" {
  for lead in ["eleven", "twenty-one", "him", "dogs'", "it's", "She’s", "there's", "let's"] {
    expect cut("Now {lead} [calm], plain folk.") == "Now {lead}, plain folk."
  }

  for lead in noun_leads.words() {
    expect cut("After {lead}, [calm] plain folk go.") == "After {lead}, plain folk go."
    expect cut("Meet “{lead}” [again], plain folk.") == "Meet “{lead}”, plain folk."
    expect cut("Meet {lead} ([again]), plain folk.") == "Meet {lead}, plain folk."
    expect cut("Meet [them|{lead}!] [again], plain folk.") == "Meet {lead}!, plain folk."
    expect cut("Meet [them|{lead}], plain folk.") == "Meet {lead}, plain folk."
    expect cut("Meet {lead} [again]; plain folk.") == "Meet {lead}; plain folk."
  }
}

test "punctuation that's part of a word stays with it" {
  expect cut("The [very] (un)happy family.") == "The (un)happy family."
  expect cut("The anti-“hero” [soon] wins.") == "The anti-“hero” wins."
  expect cut("Her [old] .45 jams.") == "Her .45 jams."
  expect cut("A [young] .NET developer.") == "A .NET developer."
}

test "whatever a word begins or ends with is still there when its neighbors go" {
  start = each("", ".", "#", "@", "'", "’", "$", "-", "¿", "*", "(un)")
  for end in ["", ".", "!", "?", "+", "'", "’", "%", "™", "-", "(s)"] {
    for letters in ["NET", "com", "45"] {
      word = start + letters + end
      expect cut("See [one] {word} [two] go.") == "See {word} go."
      expect cut("See [one] [the thing|{word}] [two] go.") == "See {word} go."
    }
  }
}

test "a word's own mark goes where the word does, even if a pause follows it" {
  expect cut("She wins [the quiz Jeopardy!|a quiz], twice.") == "She wins a quiz, twice."
  expect cut("She wins [on Jeopardy!], and retires.") == "She wins, and retires."
  expect cut("“Who Killed Sara?”, [a thriller], returns.") == "“Who Killed Sara?” returns."
  expect cut("Ann Lee, Ph.D., [a spy], returns.") == "Ann Lee, Ph.D. returns."
  expect cut("Go to [the site|Yahoo!,]. Now.") == "Go to Yahoo! Now."
}

test "a word with a mark of its own is mended just as a plain word is" {
  (plain, marked) = each(
    ("Mia", "Mia!"),
    ("Mia", "Mia?!"),
    ("Mia", "Mia…"),
    ("Mia", "Ph.D."),
    ("“Mia”", "“Mia?”"),
    ("(Mia)", "(Blvd.)"),
  )
  for pause in [", ", "; ", ": ", "—", " – "] {
    for frame in [
      "We see [the great #]_then go.",
      "We see [the great #|it]_then go.",
      "We see #_[at last]_then go.",
      "We see #_[at last] then go.",
      "We see #_[at last|now] then go.",
      "We see [it|#]_[at last]_then go.",
    ] {
      text = frame.replace("_", pause)
      for join_mark in [JoinMark.automatic, :comma, :no_comma] {
        expect cut(text.replace("#", marked), join_mark)
          == cut(text.replace("#", plain), join_mark).replace(plain, marked)
      }
    }
  }
}

test "a sentence that ends after a word's own mark keeps just its own ending without that word" {
  word = each("Mia!", "“Mia!”", "“Mia?”", "(Blvd.)")
  for ending in if word == "Mia!" { ["."] } else { [".", "?", "!"] } {
    expect cut("We see [the great {word}]{ending} Go.") == "We see{ending} Go."
    expect cut("We see [the great {word}|it]{ending} Go.") == "We see it{ending} Go."
  }
}

test "a quoted question is still a question without its last words" {
  expect cut("“Why [now]?” he asks") == "“Why?” he asks"
  expect cut("“[Why now|Why?]?” he asks") == "“Why?” he asks"
  expect cut("“Why [now?” he asks] again") == "“Why?” again"
}

test "the mark that ends a quotation stays for as long as the quotation's first words do" {
  (opener, closer) = each(("“", "”"), ("\"", "\""), ("‘", "’"), ("(", ")"))
  (mark, pause) = (each("?", "!", "?!"), each(" ", ", ", "; ", "—"))
  for (marked, shown) in [
    ("<Why [now]>", "<Why>"),
    ("<Why [here] [now]>", "<Why>"),
    ("<Why [just now|now]>", "<Why now>"),
    ("<Why [Los Angeles|L.A.]>", "<Why L.A.>"),
    ("<Why [just here|here] [now]>", "<Why here>"),
    ("<Why [Jeopardy!] now>", "<Why now>"),
    ("[him <Why now>|this]", "this"),
    ("<[Who Killed Sara|Sara]>", "{opener}Sara{closer}"),
  ] {
    texts = [marked, shown].map(
      it => "Ask {it.replace("<", opener).replace(">", mark + closer)}{pause}he says."
    )
    expect cut(texts[0]) == texts[1]
  }
}

test "an abbreviation that the page doesn't know doesn't split its sentence" {
  expect cut("She lives [on Sunset Blvd.] with Tom") == "She lives with Tom"
  expect cut("She lives [on Sunset Blvd.|there] with Tom") == "She lives there with Tom"
}

test "where sentences begin with capitals, no period before a word in lower case ends one" (
  letters: [u8; 4],
  is_capitalized: Bool,
) {
  lower = letters.map(it => "{Char('a' + it % 26)}").join("")
  short = if is_capitalized { "{english.capitalized(lower)}." } else { "{lower}." }
  expect cut("We see [the {short}] then go.") == "We see then go."
  expect cut("We see [the {short}|it] then go.") == "We see it then go."
  expect cut("We see [it (the {short})] then go.") == "We see then go."
  expect cut("We see {short} [soon], then go.") == "We see {short}, then go."
  expect cut("We see [the {short}] then go.", :period) == "We see. Then go."
  expect cut("we see [the {lower}.] then go.") == "we see. then go."
}

test "a no-break space that's beside another, or at an end, hides no mark" {
  for (marked, shown) in [
    ("Mara comes [home at last]._ Her brother is gone.", "Mara comes. Her brother is gone."),
    ("Mara comes home._ [Sadly], her brother is gone.", "Mara comes home. Her brother is gone."),
    ("Mara comes home._ [Starring Ann Lee].", "Mara comes home."),
    ("Mara comes [home]._", "Mara comes."),
  ] {
    expect cut(marked.replace("_", "\u{a0}")) == shown
  }
}

test "each guess has the limit that README.md gives, and can be overruled as it says" {
  expect cut("This [gripping], British drama") == "This, British drama"
  expect cut("This [gripping], British drama", :no_comma) == "This British drama"
  expect cut("A mother of two [boys], widowed Ann") == "A mother of two widowed Ann"
  expect cut("A mother of two [boys], widowed Ann", :comma) == "A mother of two, widowed Ann"
  expect cut("Twelve [young], eager cooks") == "Twelve, eager cooks"
  expect cut("Twelve [young], eager cooks", :no_comma) == "Twelve eager cooks"

  expect cut("Mara [Voss, a spy], returns") == "Mara, returns"
  expect cut("Mara [Voss, a spy], returns", :no_comma) == "Mara returns"

  expect cut("an [epic] 1890s tale") == "a 1890s tale"
  expect cut("Li An [soon] returns") == "Li A returns"
  expect cut("Li An [soon] returns", mends_articles: false) == "Li An returns"
  expect cut("An [old] LAPD cop") == "A LAPD cop"
  expect cut("An [old] LAPD cop", mends_articles: false) == "An LAPD cop"
  expect cut("Rogue: A [true] epic") == "Rogue: A epic"
  expect cut("Rogue: a [true] epic") == "Rogue: an epic"
  expect cut("Rogue: [A true|An] epic") == "Rogue: An epic"

  expect cut("She meets [Amb.] Tom Lee") == "She meets. Tom Lee"
  expect cut("She meets [Ambassador|Amb.] Tom Lee") == "She meets Amb. Tom Lee"
  expect cut("She lives on Sunset [Boulevard|Blvd.] with Tom")
    == "She lives on Sunset Blvd. with Tom"
  expect cut("She runs [far]. de Niro follows") == "She runs de Niro follows"
  expect cut("She runs [far]. de Niro follows", :period) == "She runs. De Niro follows"
  expect cut("Why [now]? he asks") == "Why he asks"
  expect cut("[Why now|Why?]? he asks") == "Why? he asks"
}

test "the other limits are as README.md gives them" {
  expect words.split("far...and far…and").map(it => it.letters) == ["far...and", "far", "and"]
  expect cut("Say « Bonjour [Ana] » now.") == "Say « Bonjour» now."
  expect cut("Mara [Voss|—a spy—] [now]—returns") == "Mara—a spy returns"
  expect cut("Mara [Voss|, a spy,] [now], returns") == "Mara, a spy returns"
  expect cut("Mara [Voss|, a spy,] [now], returns", :comma) == "Mara, a spy, returns"
}

test "the mending goes wrong where README.md says, and each way round works" {
  expect cut("Mara runs. — [The Times]") == "Mara runs"
  expect cut("Mara runs. — [The Times]", :period) == "Mara runs."

  expect cut("A former [Jeopardy!] Masters champion") == "A former! Masters champion"
  expect cut("A former [Jeopardy! Masters|Masters] champion") == "A former Masters champion"
  expect cut("She joins [“Who Wins?”]") == "She joins?"
  expect cut("She joins [“Who Wins?”].") == "She joins."

  expect cut("Mara ([Ann Lee], “Heat”) returns") == "Mara, (“Heat”) returns"
  expect cut("Mara ([Ann Lee], “Heat”) returns", :no_comma) == "Mara (“Heat”) returns"
  expect cut("Go ([Part 1]. Subtitled) now") == "Go. (Subtitled) now"
  expect cut("Go ([Part 1. Subtitled|Subtitled]) now") == "Go (Subtitled) now"

  expect cut("[Set in the ‘80s], a tale of the girls’ team") == "‘A tale of the girls’ team"
  expect cut("[Set in the ’80s], a tale of the girls’ team") == "A tale of the girls’ team"

  expect cut("Mara lives [on Baker St.] She stays.") == "Mara lives She stays."
  expect cut("Mara lives [on Baker St.] She stays.", :period) == "Mara lives. She stays."

  expect cut("A “[Saturday] Night Live”-style comedy") == "A Night Live”-style comedy"
  expect cut("A [“Saturday Night Live”-style|“Night Live”-style] comedy")
    == "A “Night Live”-style comedy"

  expect cut("Mara asks, “[But] who are you?”") == "Mara asks, “who are you?”"
  expect cut("Mara asks, “[But who|Who] are you?”") == "Mara asks, “Who are you?”"

  expect cut("One goal—[just one]—revenge") == "One goal revenge"
  expect cut("One goal—[just one]—revenge", :comma) == "One goal, revenge"
  expect cut("One goal—[just one—revenge|revenge]") == "One goal—revenge"

  list = "[Unfortunately], the regulars are smugglers, [tourists], [robots] and spies."
  expect cut(list) == "The regulars are smugglers, and spies."
  expect cut(list, :no_comma) == "The regulars are smugglers and spies."
}

test "no version of a sample has stray punctuation or a lost capital" (picks: [u8; 16]) {
  for program in samples.first_workspace().programs {
    blurb = program.blurb()
    choices = List.filled_by(blurb.phrases.size, index => {
      options = blurb.phrases[index].choices()
      options[picks[index] % options.size]
    })

    text = text_of(mend(blurb, choosing.choose(blurb, choices)))
    expect not [",,", ",.", " ,", "..", "  ", "—.", "——"].any(stray => text.contains(stray))
    expect text.ends_with(".") and text.split_text(". ").all(english.is_capitalized)
    expect text.count("“") == text.count("”") and text.count("—") % 2 == 0
  }
}
