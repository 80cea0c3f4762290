import test_tabs { css, open_tab, wait }
import ./visits { meet_dot }

with test_tabs

test "the help gives the scoring, and closes again" {
  tab = open_tab("/")
  tab.click("How to play")
  expect tab.has_text(css("dialog"), "4 for a place, 4 for a use, 3 for a mood and 2 for a color")
  for phrase in [
    "counts 3 times.",
    "which earn 3 each.",
    "after that, up to 4.",
    "hearts, out of 42,",
    "or after 6 misses.",
    "earns 10, less 1 for each miss in that course and 2 for each round with the waiter, but at least 1.",
    "Each right one earns 3 hearts",
    "Once the bill comes, a note on the napkin gives the tag",
  ] {
    expect tab.has_text(css("dialog"), phrase)
  }

  tab.click("Back to the table")
  expect tab.count(css("dialog")) == 0
}

test "on a phone, the help opens at the rules and not at its end" {
  tab = meet_dot()
  tab.resize(360, 640)
  tab.click("How to play")
  wait(1s)
  expect tab.bounding_box(css("dialog ol")).y > 0.0
}
