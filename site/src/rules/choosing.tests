import ./notation { parse }

const story = "Mara, [3 a [1 newly retired|former] detective|a cop], [2! sails home|returns]."

fn chosen(choices: [Choice]) -> Text {
  choose(parse(story), choices).map(token => token.word.letters).join(" ")
}

test "each phrase is kept, shortened or dropped" {
  expect chosen([:keep, :keep, :keep]) == "Mara a newly retired detective sails home"
  expect chosen([:keep, :shorten(0), :shorten(0)]) == "Mara a former detective returns"
  expect chosen([:keep, :drop, :keep]) == "Mara a detective sails home"
}

test "a nested phrase goes with the phrase round it, whatever its own choice" {
  inner = each(Choice.keep, :shorten(0), :drop)
  expect chosen([:drop, inner, :keep]) == "Mara sails home"
  expect chosen([:shorten(0), inner, :keep]) == "Mara a cop sails home"
}

test "a phrase that isn't optional can't be dropped" {
  expect not are_allowed(parse(story), [:keep, :keep, :drop])
}
