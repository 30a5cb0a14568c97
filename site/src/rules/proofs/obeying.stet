// A route keeps clear of the barred steps and the clashes just when its version obeys the terms.
part of fitting

// Some step of the route settles the phrase so as to meet the setting, or so as not to.
spec fn Galley.settles(self, route: [Size], span: Span, setting: Setting, is_met: Bool) -> Bool {
  opaque
  phrase = @blurb.phrases.find_where(it => it.span == span) else return false
  any index in route {
    index < @steps.size
      and @choice_on(index, phrase) is some(choice)
      and setting.is_met_by(choice) == is_met
  }
}

spec fn Galley.is_lawful(self, route: [Size], terms: Terms) -> Bool {
  opaque
  (every pin in terms.pins { not @settles(route, pin.phrase, pin.setting, false) })
    and every link in terms.links {
      not (@settles(route, link.phrase, link.trigger(), true)
        and @settles(route, link.needed, :dropped, true))
    }
}

// A step settles just the phrases that are decided between its ends, and as the choices do.
proof fn a_step_settles_its_phrases(galley: Galley, choices: [Choice], index: Size, phrase: Size) {
  require galley.is_taken(choices, index)

  spec step = galley.steps[index]
  claim if galley.decided_at(step.from) <= phrase < galley.decided_at(step.to) {
    phrase < choices.size and galley.choice_on(index, phrase) == choices[phrase]
  } else {
    galley.choice_on(index, phrase) is none
  }

  steps_are_edges(galley, index)
}

proof fn a_route_settles_each_phrase(
  galley: Galley,
  choices: [Choice],
  route: [Size],
  at: Size,
  phrase: Size,
) {
  require search.is_route(galley.steps, route, at)
  require every index in route { galley.is_taken(choices, index) }
  decreases route.size
  claim if phrase < galley.decided_at(at) {
    any index in route { galley.choice_on(index, phrase) is not none }
  }

  if route.last() is some(last) {
    earlier = route[..route.size - 1]
    a_route_settles_each_phrase(galley, choices, earlier, galley.steps[last].from, phrase)
    a_step_settles_its_phrases(galley, choices, last, phrase)
  }
}

proof fn a_route_settles_as_chosen(
  galley: Galley,
  choices: [Choice],
  route: [Size],
  span: Span,
  setting: Setting,
  is_met: Bool,
) {
  require search.is_route(galley.steps, route, galley.goal)
  require every index in route { galley.is_taken(choices, index) }
  claim galley.settles(route, span, setting, is_met)
    == (combinations.choice_for(galley.blurb, choices, span) is some(choice)
      and setting.is_met_by(choice) == is_met)

  if galley.blurb.phrases.find_where(it => it.span == span) is some(phrase) {
    a_route_settles_each_phrase(galley, choices, route, galley.goal, phrase)

    // So some step settles the phrase, and any that does agrees with the choices.
    prove every index in route {
      galley.choice_on(index, phrase) is none
        or galley.choice_on(index, phrase) == choices.get(phrase)
    }
  }
}

proof fn a_lawful_route_obeys(galley: Galley, choices: [Choice], route: [Size], terms: Terms) {
  require search.is_route(galley.steps, route, galley.goal)
  require every index in route { galley.is_taken(choices, index) }
  claim galley.is_lawful(route, terms) == obeys(galley.blurb, choices, terms)

  prove every pin in terms.pins {
    combinations.obeys_pin(galley.blurb, choices, pin)
      != galley.settles(route, pin.phrase, pin.setting, false)
  } by {
    a_route_settles_as_chosen(galley, choices, route, pin.phrase, pin.setting, false)
  }

  prove every link in terms.links {
    combinations.obeys_link(galley.blurb, choices, link)
      != (galley.settles(route, link.phrase, link.trigger(), true)
        and galley.settles(route, link.needed, :dropped, true))
  } by {
    a_route_settles_as_chosen(galley, choices, route, link.phrase, link.trigger(), true)
    a_route_settles_as_chosen(galley, choices, route, link.needed, :dropped, true)
  }
}
