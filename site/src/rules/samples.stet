// What a first visit shows. The programs and the people in them are made up.
import ./notation
import ./screen { Screen }
import ./workspace { Artwork, Program, Workspace }

const salt_line = "When her [1 estranged] brother vanishes [2 from a North Sea lighthouse|at sea], "
  + "Mara [1 Voss], [4 a [1 retired] detective [3 with a failing memory]|an ex-cop], "
  + "[3! returns to the island she swore to forget|goes home]. [4 [1 As winter closes in], "
  + "she finds [3! a town [1 of three hundred people] where everyone tells the same lie|a town of liars]]. "
  + "[2 Starring Ingrid Hale [1 and Tom Okafor]]."

const low_orbit = "A [2 washed-up] astronaut—[1 and her [1 deeply] unimpressed cat]—"
  + "[3! agrees to take over|runs] [4! the only diner between Earth and the Moon|a diner in space]. "
  + "[3 [1 Unfortunately], the regulars are smugglers, [1 tourists], [2 robots] and spies]. "
  + "[2 A [1 warm], weightless comedy [1 from the makers of “Night Shift”]]."

const long_dry = "[2 Filmed over four years], this [1 astonishing] series follows "
  + "[3! one family of [2 desert] elephants|elephants] [4 across the Namib [1 in search of water]]. "
  + "[3 The rains are late, [2 the lions are patient], and only the oldest [1 among them] "
  + "[2! remembers the way|knows the way]]. [2 Narrated by [1 Dr.] Amara Diallo]."

pub fn first_workspace() -> Workspace {
  Workspace([
    program("The Salt Line", :lighthouse, salt_line),
    program("Low Orbit", :orbit, low_orbit),
    program("The Long Dry", :dunes, long_dry),
  ])
}

fn program(title: Str, artwork: Artwork, marked: Str) -> Program {
  blurb = notation.parse(marked)
  Program { title, artwork, text: blurb.text, phrases: blurb.phrases }
}
