import test_tabs { css, open_tab }
import ./helpers { EvenRuler, lines_on }

test "each screen shows its own version of the sample" with test_tabs, Ruler = EvenRuler {} {
  tab = open_tab("/")
  expect lines_on(tab, "Tile")
    == ["When her brother vanishes,", "Mara, an ex-cop, goes home.", "She finds a town of liars."]

  // That's 48 for "an ex-cop", 24 for "goes home", 80 for the second sentence and 24 for its end.
  expect tab.texts(css(".ink-amber .score span")) == ["176 of 380 points", "81 characters"]
}
