# Reviews

Bugs 1, 2, 9, 10 and 11 have since been fixed, and so has the lost "¿". The others still stand.

## 2027-01-08, of a0a3668

**What was tried.** The built page was driven in Chromium by mouse, touch and keys, and about 200
sentences were put through the mending. Every bug below was seen on the page. Nothing was wrong in:

- 720 random boxes with limits, links and pins, compared with a separate search of every combination,
  for the version, its count, conflicts and the limit that's offered.
- Odd entries in the limit's field, and going straight from it to Copy, Undo or another screen.
- A workspace file that's opened twice, undone or cut short, full storage, and a second tab.
- Formulas in the spreadsheet, an input method, and the width of right-to-left text and emoji.
- Speed. With a limit on six screens, a key took about 0.04 s in The Salt Line, and under 0.3 s in
  seven copies of it.

### Bugs, worst first

Bugs 1, 2 and 7 start from "Mara comes home. Her brother Tom has vanished. He left a map. Starring Ann
Lee." Its last three sentences are optional phrases, and "He left a map" is pinned to *Dropped* on
Details. In the others, [words] is an optional phrase that's dropped.

1. **Pasting a corrected copy loses phrases and pins on words that didn't change, with no notice.**
   Select all, and paste "Mara comes home. He left a map. Starring Anne Lee.", which cuts one sentence
   and corrects a name.
   - Right: "He left a map" keeps its phrase and its pin, and Details leaves it out. README.md says
     that phrases stay on their words, unless those are cut or rewritten.
   - Seen: the only phrase left is "Lee". The pin is gone, and Details shows and copies "He left a
     map". Undo brings them back, if the writer notices before a reload.
   - Also: paste "Mara comes home. Her sister Jo is missing at sea. He left a map. With Bo Kim and Cy
     Ray." The only phrase left is "Her". It keeps the old sentence's wording, so where "Tom is gone"
     was pinned, the box reads "Tom is gone sister Jo is missing at sea."
   - Also: paste just "Mara Voss, a retired … swore to forget." over The Salt Line, and all five
     phrases in those words are lost.
2. **Pasting a copy with one sentence cut can take the first word off the next phrase.** Select all,
   and paste "Mara comes home. He left a map. Starring Ann Lee."
   - Right: Details shows "Mara comes home. Starring Ann Lee.", as it does if that sentence is deleted
     with Backspace.
   - Seen: the phrase is now "left a map". Details shows and copies "Mara comes home. He. Starring Ann
     Lee."
3. **A sentence that ends before a dash loses its ending.** README.md counts "She runs. — The Times" as
   a sentence's end, and these marks follow required words. *Period* puts one back.
   - "Mara runs. — [The Times]" should be "Mara runs.", and is "Mara runs".
   - "“A triumph.” — [The Times]" should be "“A triumph.”", and is "“A triumph”".
   - "Mara runs. - [Tom hides]. - Ann waits." should still be two sentences, and is "Mara runs Ann
     waits."
4. **An omission leaves a mark that splits or changes the sentence.** README.md says that dropping a
   phrase never splits one, and its table of guesses doesn't list these. *No comma* mends only the last.
   - "A former [Jeopardy!] Masters champion returns." should lose the "!", and is "A former! Masters
     champion returns."
   - "Mara joins the show [“Who Wants to Be a Millionaire?”]" should end in a period, and is "Mara joins
     the show?"
   - "Mara returns ([Part 1]. Subtitled) tonight." should be "Mara returns (Subtitled) tonight.", and is
     "Mara returns. (Subtitled) tonight."
   - "Mara ([Ann Lee], “Heat”) returns." should be "Mara (“Heat”) returns.", and is "Mara, (“Heat”)
     returns."
5. **Two apostrophes are taken for a quotation, and a stray mark is left.** No choice at the join
   removes it. A word processor often types the decade this way.
   - "[Set in the ‘80s], a comedy about the girls’ team." should be "A comedy about the girls’ team.",
     and is "‘A comedy about the girls’ team."
   - "They dance 'til dawn [at the Smiths' farm]." should be "They dance 'til dawn.", and is "They
     dance 'til dawn'."
6. **Two sentences run together where README.md says that the first one ends.** "Mara lives [on Baker
   St.] She stays." should be "Mara lives. She stays.", since an abbreviation's period ends a sentence
   before a capitalized small word. It's "Mara lives She stays."
7. **Typing the space again doesn't always bring back a joined phrase.** Delete the space before "He
   left", click *5 stars* or reload, and type the space again.
   - Right: "He left a map" comes back with its pin, as README.md says, and as it does with nothing in
     between.
   - Seen: it and its pin are gone, with no notice, and "He" now belongs to the phrase before it.
8. **Undo stops after 200 changes.** Delete The Salt Line, and then press an arrow key 200 times on a
   box's edge, left and right in turn.
   - Right: README.md says that any change can be undone until a reload or another tab's change.
   - Seen: Undo is disabled after 200 steps, and the program is still deleted.

### For the owner to decide

These are named in README.md or look deliberate, but could hurt a writer.

- **Should losing a pin give a notice?** Move a sentence that's pinned to *Dropped* by cut and paste,
  and it's required on every screen. Only a lost link is announced.
- **Should a word that's retyped at a phrase's end stay in it?** Backspace over "map" and type "key",
  and Details reads "… has vanished. Key. Starring Ann Lee."
- **Should a wording be able to give away a dropped phrase?** In "Mara learns that Tom is dead.", pin
  "Tom is dead" to *Dropped*. The wording "hears Tom is dead", on the phrase round it, is still shown.
- **Should a box that its limit leaves blank act like a reported one?** Make all of "Tom dies."
  optional, with a limit of 5. No "9 characters" is offered, and Copy says "Copied." as it empties the
  clipboard.
- **Should a file's clashing phrases be mentioned?** A hand-edited workspace with a phrase that crosses
  two others says "Opened", and those two and their pin are left out.
- **Are the guesses good enough to export unread?** None of these gives a warning:
  - "A drama [about Malcolm X]. Starring Ann Lee." is "A drama Starring Ann Lee."
  - "She moves to L.A. [Years later], war looms." is "She moves to L.A., war looms."
  - "She meets [Amb.] Tom Lee." is "She meets. Tom Lee."
  - "Mara, a spy, [now sixty], runs." is "Mara, a spy runs."
  - "A [rare] unanimous verdict." is "An unanimous verdict.", though the typed article was right.

## 2027-01-08, a second review, of 4e88afe

The code is the same as in the review above, so its bugs stand, and the numbers here go on from them.

**What was tried.** The built page was driven in Chromium, in places that the first review left: Ctrl+Z
from each kind of field, typing over a selection, invisible characters in pasted text, and about 160 more
sentences through the mending. Every bug below was seen on the page. Nothing was wrong in:

- 4,200 random edits, markings and wordings, with emoji, accents, Hebrew and odd marks, starting from a
  description with links and a pin. None panicked, saved another text than was shown, or overfilled a line.
- Ctrl+Z after the button that had the focus was disabled or removed, or after changing programs.
- Size. With 1,500 programs, a key took under 0.4 s and the spreadsheet 3 s. In 7,900 characters with 119
  suggested phrases, a key took 0.4 s.

### Bugs, worst first

"The usual description" is the one that bugs 1, 2 and 7 start from, with its pin. Elsewhere, [words] is an
optional phrase that's dropped.

9. **Ctrl+Z in another field can erase the description, or bring words back without their phrase.** In a
   new program, type or paste "Mara comes home. He left a map." Select "He left a map", choose *Give a
   shorter wording*, and press Ctrl+Z.
   - Right: the marking is undone, as it is after *Make optional*. At worst, nothing happens.
   - Seen: the whole description and its phrases are erased, and that's saved. Redo is disabled. Another
     Undo brings them back, but after a reload they're lost. The same happens from the title, and on the
     second Ctrl+Z after entering a character limit.
   - Also: in the usual description, delete " He left a map.", click the title and press Ctrl+Z. The
     sentence should come back with its phrase and pin, as README.md says. It comes back required, with no
     pin and no notice, and Details shows it.
10. **Typing over a phrase leaves it on just the first new word, with its wording and pins.** In the usual
    description, select "He left a map" and type "Tom left a key".
    - Right: the phrase covers the new words, as it does if they're pasted, and Details leaves them out. Or
      else it's gone, as README.md says of a rewritten phrase, and the sentence is whole.
    - Seen: the phrase is "Tom", and Details reads "… has vanished. Left a key. Starring Ann Lee." There's
      no notice.
    - Also: type "Her brother Tom is missing" over "Her brother Tom has vanished". Where its wording is
      pinned, the box reads "Tom is gone brother Tom is missing."
11. **An invisible character after a mark hides that mark from the mending.** Here _ is a no-break space,
    U+00A0. Text from an email or a web page often has one as the first of two spaces. It looks like any
    other, and each of these should read as it does with a plain space.
    - "Mara comes [home at last]._ Her brother is gone." is "Mara comes Her brother is gone."
    - "Mara comes home._ [Sadly], her brother is gone." is "Mara comes home._, her brother is gone."
    - "Mara comes home._ [Starring Ann Lee]." is "Mara comes home._." No choice at the join mends these
      last two.
    - *Suggest phrases* finds nothing in three sentences that are spaced this way.
    - Also: paste "Mara comes home. He left a map." with a soft line break (U+2028 or U+000B) or an em
      space for its third space, and make "home" optional. The phrase takes in "He", which should be
      required, and the version is "Mara comes left a map."
12. **A quotation or a bracket that has a suffix loses one of its marks.** README.md says that brackets
    stay in pairs. The selection grows to take in the mark, and no choice at the join helps the first.
    - "A “[Saturday] Night Live”-style comedy." should be "A “Night Live”-style comedy.", and is "A Night
      Live”-style comedy."
    - "From “[The] Office”’s writers." should be "From “Office”’s writers.", and is "From Office”’s
      writers."
13. **A quoted sentence that loses its start gets no capital.** README.md says that a sentence does, and
    its table of guesses doesn't list this. Only *Period* gives the capital, and it splits the sentence.
    - "Mara asks, “[But] who are you?”" should be "Mara asks, “Who are you?”", and is "Mara asks, “who are
      you?”"
14. **The dashes of two different asides are taken for a pair, and both go.** The description is plain
    English, and README.md only warns of this for a wording's dash. *Comma* puts a comma there, but no
    choice keeps a dash.
    - "Mara—a spy—[and Tom]—her son—return." should keep a dash after "spy", and is "Mara—a spy her
      son—return."
    - "Mara has one goal—[and only one]—revenge." should be "Mara has one goal—revenge.", and is "Mara has
      one goal revenge."
15. **One of the samples shows a stray comma.** Open Low Orbit, and set Tile's width to 380 px.
    - Right: "The regulars are smugglers and spies.", which is what that sentence gives if it's typed
      without "Unfortunately,". README.md says that a comma goes with a list's item.
    - Seen: Tile shows and copies "The regulars are smugglers, and spies."
16. **A long name for a screen is sliced through.** Name Tile "Samsung Tizen home row tile, focused", in a
    window 1500 px wide.
    - Right: the heading can be read, or ends in an ellipsis, as a program's long title does.
    - Seen: it wraps to three lines. The top of the first is cut off, and the picture hides half of the last.

### For the owner to decide

- **Should each tab keep its own open program?** Leave the caret in The Salt Line, look at Low Orbit in a
  second tab, and come back. The first tab has changed too, and what's typed goes into Low Orbit.
- **Should a line break count as a pause?** Three lines, "Season 2", "Mara returns" and "Starring Ann Lee",
  are copied as "Season 2 Mara returns Starring Ann Lee", though nothing was dropped.
- **Should a dropped question leave its "?" behind?** "Mara wins, [but can she hide]?" is "Mara wins?",
  whatever is chosen at the join. It's like bug 4, but the same rule suits "Will Mara run, [or hide]?"
- **Should a box say when it needs both more width and more lines?** With the three samples pasted as one
  description, Tile only says "Mark more of it as optional.", though a larger box would hold it. README.md
  says that a small box gives the lines or pixels that it needs.
- **Is text that isn't English meant to work?** A Chinese description is a single word, so no part of it can
  be marked. "¿[De verdad] quiere volver?" loses its "¿", and "„Das [Boot]“" its closing mark.
- **Should an unreadable save be offered back?** The page says that it shows the samples instead. It keeps
  the old text in the browser's storage, but nothing on the page or in README.md leads to it.
- **Is a limit's cost acceptable for long lists?** With 40 optional names in a row, each with a wording, a
  limit on six screens took a key from 1.8 s to 7.5 s. README.md says up to about three times as slow.
- **More guesses that give no warning:**
  - *Suggest phrases* marks "After the death of Tom, [a cop], police reopen the case.", which is then "After
    the death of Tom police reopen the case."
  - "A [YOUNG] ASTRONAUT MEETS AN [OLD] DETECTIVE." is "An ASTRONAUT MEETS AN DETECTIVE."
  - "A [young] Ugandan boy." is "An Ugandan boy.", and "A [whopping] $8 million heist." is "A $8 million
    heist."
