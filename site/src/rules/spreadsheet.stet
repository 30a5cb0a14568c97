// Every program's text for every screen, as a CSV file for whoever builds the app.
import csv
import ./fitting { Galley }
import ./screen { Screen }
import ./ties { Ties }

// Takes each program's title, its measured description, and its links and pins.
pub fn versions_csv(programs: [(Text, Galley, Ties)], screens: [Screen]) -> Text {
  claim every program in programs {
    every screen in screens {
      csv.Writer.write_row(cells: row_for(program.0, program.1, program.2, screen)) called
    }
  }

  var sheet = csv.Writer.for_people(',')
  sheet.write_row([
    "Program", "Screen", "Width", "Lines", "Type size", "Fits", "Text", "Character limit",
  ])
  for (title, galley, ties) in programs {
    for screen in screens { sheet.write_row(row_for(title, galley, ties, screen)) }
  }

  // Excel needs this mark to read the file as UTF-8.
  "\u{feff}{sheet.take_text()}"
}

fn row_for(title: Str, galley: Galley, ties: Ties, screen: Screen) -> List<Text> {
  claim result.size == 8 and result[0] == title and result[1] == screen.label()
  claim result[7] == screen.limit_text()
  claim if galley.fit(screen.room(), ties.terms_for(screen.color)) returns found {
    match found {
      some(version) => result[6] == version.text()
      none => result[6] == ""
    }
  }

  claim if screen.limit is some(limit) { result[6].char_count() <= limit }

  // Whoever looks for the rows that say "no" finds every box that would be blank, and no others.
  claim result[5] == if result[6] == "" { "no" } else { "yes" }

  text = galley.fit(screen.room(), ties.terms_for(screen.color))?.text() else ""
  [
    title,
    screen.label(),
    "{screen.width}",
    "{screen.lines}",
    "{screen.type_size}",
    if text.is_empty() { "no" } else { "yes" },
    text,
    screen.limit_text(),
  ]
}
