// The page as a whole. The tests of each part of it are in that part's file.
import test_tabs { css, wait }
import ./visits { meet_dot, say, trail }

with test_tabs

test "both words come out together after the count, and saying the same one ends the evening" {
  tab = meet_dot()
  tab.type("Your word", "beach")
  tab.click("Say it")
  expect trail(tab) == ""
  wait(1500ms)
  expect trail(tab) == "BEACH 0% COFFEE"
  expect tab.value("Your word") == ""
  say(tab, "pancakes")
  expect trail(tab) == "BEACH 0% COFFEE PANCAKE 100% PANCAKE"
  expect not tab.is_visible("Say it")
  tab.click("Another date")
  expect trail(tab) == "" and tab.is_visible("Say it")
  expect tab.has_text(css(".remark"), "I'm Chip.")
}

test "random clicking and typing never breaks the page" {
  set_time_limit(2m)
  meet_dot(said: ["beach"]).run_random_steps(80)
}
