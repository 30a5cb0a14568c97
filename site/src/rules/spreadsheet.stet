// Every program's text for every screen, as a CSV file for whoever builds the app.
import csv
import ./fitting { Galley }
import ./screen { Screen }

// Takes each program's title and its measured description.
pub fn versions_csv(programs: [(Text, Galley)], screens: [Screen]) -> Text {
  var sheet = csv.Writer.for_people(',')
  sheet.write_row(["Program", "Screen", "Width", "Lines", "Type size", "Fits", "Text"])
  for (title, galley) in programs {
    for screen in screens {
      version = galley.fit(screen.room())
      sheet.write_row([
        copy title,
        screen.label(),
        "{screen.width}",
        "{screen.lines}",
        "{screen.type_size}",
        if version is none { "no" } else { "yes" },
        version?.text() else "",
      ])
    }
  }

  // Excel needs this mark to read the file as UTF-8.
  "\u{feff}{sheet.take_text()}"
}
