# Reviews

## 2027-01-08, of a0a3668

**What was tried.** The built page was driven in Chromium by mouse, touch and keys, and about 200
sentences were put through the mending. Every bug below was seen on the page. Nothing was wrong in:

- 720 random boxes with limits, links and pins, compared with a separate search of every combination,
  for the version, its count, conflicts and the limit that's offered.
- Odd entries in the limit's field, and going straight from it to Copy, Undo or another screen.
- A workspace file that's opened twice, undone or cut short, full storage, and a second tab.
- Formulas in the spreadsheet, an input method, and the width of right-to-left text and emoji.
- Speed. With a limit on six screens, a key took about 0.04 s in The Salt Line, and under 0.3 s in
  seven copies of it.

### Bugs, worst first

Bugs 1, 2 and 7 start from "Mara comes home. Her brother Tom has vanished. He left a map. Starring Ann
Lee." Its last three sentences are optional phrases, and "He left a map" is pinned to *Dropped* on
Details. In the others, [words] is an optional phrase that's dropped.

1. **Pasting a corrected copy loses phrases and pins on words that didn't change, with no notice.**
   Select all, and paste "Mara comes home. He left a map. Starring Anne Lee.", which cuts one sentence
   and corrects a name.
   - Right: "He left a map" keeps its phrase and its pin, and Details leaves it out. README.md says
     that phrases stay on their words, unless those are cut or rewritten.
   - Seen: the only phrase left is "Lee". The pin is gone, and Details shows and copies "He left a
     map". Undo brings them back, if the writer notices before a reload.
   - Also: paste "Mara comes home. Her sister Jo is missing at sea. He left a map. With Bo Kim and Cy
     Ray." The only phrase left is "Her". It keeps the old sentence's wording, so where "Tom is gone"
     was pinned, the box reads "Tom is gone sister Jo is missing at sea."
   - Also: paste just "Mara Voss, a retired … swore to forget." over The Salt Line, and all five
     phrases in those words are lost.
2. **Pasting a copy with one sentence cut can take the first word off the next phrase.** Select all,
   and paste "Mara comes home. He left a map. Starring Ann Lee."
   - Right: Details shows "Mara comes home. Starring Ann Lee.", as it does if that sentence is deleted
     with Backspace.
   - Seen: the phrase is now "left a map". Details shows and copies "Mara comes home. He. Starring Ann
     Lee."
3. **A sentence that ends before a dash loses its ending.** README.md counts "She runs. — The Times" as
   a sentence's end, and these marks follow required words. *Period* puts one back.
   - "Mara runs. — [The Times]" should be "Mara runs.", and is "Mara runs".
   - "“A triumph.” — [The Times]" should be "“A triumph.”", and is "“A triumph”".
   - "Mara runs. - [Tom hides]. - Ann waits." should still be two sentences, and is "Mara runs Ann
     waits."
4. **An omission leaves a mark that splits or changes the sentence.** README.md says that dropping a
   phrase never splits one, and its table of guesses doesn't list these. *No comma* mends only the last.
   - "A former [Jeopardy!] Masters champion returns." should lose the "!", and is "A former! Masters
     champion returns."
   - "Mara joins the show [“Who Wants to Be a Millionaire?”]" should end in a period, and is "Mara joins
     the show?"
   - "Mara returns ([Part 1]. Subtitled) tonight." should be "Mara returns (Subtitled) tonight.", and is
     "Mara returns. (Subtitled) tonight."
   - "Mara ([Ann Lee], “Heat”) returns." should be "Mara (“Heat”) returns.", and is "Mara, (“Heat”)
     returns."
5. **Two apostrophes are taken for a quotation, and a stray mark is left.** No choice at the join
   removes it. A word processor often types the decade this way.
   - "[Set in the ‘80s], a comedy about the girls’ team." should be "A comedy about the girls’ team.",
     and is "‘A comedy about the girls’ team."
   - "They dance 'til dawn [at the Smiths' farm]." should be "They dance 'til dawn.", and is "They
     dance 'til dawn'."
6. **Two sentences run together where README.md says that the first one ends.** "Mara lives [on Baker
   St.] She stays." should be "Mara lives. She stays.", since an abbreviation's period ends a sentence
   before a capitalized small word. It's "Mara lives She stays."
7. **Typing the space again doesn't always bring back a joined phrase.** Delete the space before "He
   left", click *5 stars* or reload, and type the space again.
   - Right: "He left a map" comes back with its pin, as README.md says, and as it does with nothing in
     between.
   - Seen: it and its pin are gone, with no notice, and "He" now belongs to the phrase before it.
8. **Undo stops after 200 changes.** Delete The Salt Line, and then press an arrow key 200 times on a
   box's edge, left and right in turn.
   - Right: README.md says that any change can be undone until a reload or another tab's change.
   - Seen: Undo is disabled after 200 steps, and the program is still deleted.

### For the owner to decide

These are named in README.md or look deliberate, but could hurt a writer.

- **Should losing a pin give a notice?** Move a sentence that's pinned to *Dropped* by cut and paste,
  and it's required on every screen. Only a lost link is announced.
- **Should a word that's retyped at a phrase's end stay in it?** Backspace over "map" and type "key",
  and Details reads "… has vanished. Key. Starring Ann Lee."
- **Should a wording be able to give away a dropped phrase?** In "Mara learns that Tom is dead.", pin
  "Tom is dead" to *Dropped*. The wording "hears Tom is dead", on the phrase round it, is still shown.
- **Should a box that its limit leaves blank act like a reported one?** Make all of "Tom dies."
  optional, with a limit of 5. No "9 characters" is offered, and Copy says "Copied." as it empties the
  clipboard.
- **Should a file's clashing phrases be mentioned?** A hand-edited workspace with a phrase that crosses
  two others says "Opened", and those two and their pin are left out.
- **Are the guesses good enough to export unread?** None of these gives a warning:
  - "A drama [about Malcolm X]. Starring Ann Lee." is "A drama Starring Ann Lee."
  - "She moves to L.A. [Years later], war looms." is "She moves to L.A., war looms."
  - "She meets [Amb.] Tom Lee." is "She meets. Tom Lee."
  - "Mara, a spy, [now sixty], runs." is "Mara, a spy runs."
  - "A [rare] unanimous verdict." is "An unanimous verdict.", though the typed article was right.
