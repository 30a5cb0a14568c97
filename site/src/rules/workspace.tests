import ../helpers { cast, home, map_needs_tom, program_with }
import ./phrase { JoinMark, Phrase }
import ./ties { Pin }

const on_tile = Pin { phrase: cast, screen: :amber, setting: :shown }
const on_banner = Pin { phrase: cast, screen: :rose, setting: :dropped }

test "removing a screen removes its pins in every program, and no others" {
  var work = Workspace(List.filled(2, program_with(home, [map_needs_tom], [on_tile, on_banner])))
  work.remove_screen(:amber)
  expect work.programs == List.filled(2, program_with(home, [map_needs_tom], [on_banner]))

  // The last screen can't be removed, so it keeps its pins.
  work.remove_screen(:aqua)
  work.remove_screen(:rose)
  expect work.programs.all(program => program.ties.pins == [on_banner])
}

test "a new screen has no pins, whatever the file had" {
  var work = Workspace([program_with(home, pins: [on_tile, Pin { ..on_tile, screen: :lime }])])
  work.add_screen()
  expect work.program().ties.pins == [on_tile]
}

test "a phrase's choice for its join is saved under the names that older work has" {
  (choice, name) = each(
    (JoinMark.automatic, "automatic"),
    (:comma, "present"),
    (:no_comma, "absent"),
    (:period, "period"),
  )
  phrase = Phrase { span: cast, join_mark: choice }
  save = `{"span":{"from":12,"to":15},"is_optional":true,"wordings":[],"importance":"useful",`
    + `"comma":"#"}`.replace("#", name)
  expect json.encode(phrase) == save and json.decode<Phrase>(save) == phrase
}
