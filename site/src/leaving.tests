// Calling it a night, and where the page lands afterward.
import test_tabs { css }
import ./helpers { fourteen_misses, longest_evening, three_courses }
import ./visits { dine, expect_in_view, leave_dinner, leave_drinks, meet_dot, say, trail }

with test_tabs

test "a player who thinks better of leaving carries on" {
  tab = meet_dot(said: ["beach"])
  tab.click("Call it a night")
  tab.click("Stay")
  say(tab, "pancake")
  expect trail(tab) == "BEACH 0% COFFEE PANCAKE 100% PANCAKE"
}

test "leaving drinks lands on the napkin's buttons" {
  set_time_limit(2m)
  (width, height, round_count) = each((844, 390, 2), (800, 600, 14), (1280, 800, 14))
  said = fourteen_misses[..round_count]

  // Saying the last word on the page, and not in the save, moves the focus and may scroll.
  saved_count = each(round_count, round_count - 1)
  tab = meet_dot(said: said[..saved_count])
  tab.resize(width, height)
  for word in said[saved_count..] { say(tab, word) }
  leave_drinks(tab)
  expect_in_view(tab, ["Another date", "Keep the napkin", "Why those words?"], height)
}

test "leaving dinner on a phone that's held sideways lands on the question and its choices" {
  tab = dine(three_courses[..10])
  tab.resize(844, 390)
  leave_dinner(tab)
  expect_in_view(tab, [css(".guess-card h2"), css(".answers select")], 390)
}

// The layout changes at 864 pixels wide, and at 544 high.
test "what comes next is in view, in every shape of window" {
  set_time_limit(5m)
  (width, height) = (each(195, 863, 864), each(240, 544, 1100))
  is_dinner = each(false, true)
  words = if is_dinner { three_courses } else { fourteen_misses }
  said = words[..each(1, words.size)]
  tab = if is_dinner { dine(said) } else { meet_dot(said: said) }
  tab.resize(width, height)
  if is_dinner { leave_dinner(tab) } else { leave_drinks(tab) }
  expect_in_view(tab, [if is_dinner { css(".guess-card h2") } else { "Another date" }], height)
  expect tab.is_focused(css("#turn"))
}

test "what comes next is in view after the longest evening that can be left" {
  set_time_limit(2m)
  said = longest_evening().rounds.map(round => round.yours.name)
  tab = meet_dot(said: said[..said.size - 1])
  tab.resize(390, 664)
  leave_drinks(tab)
  expect_in_view(tab, ["Another date"], 664)
}

test "a large window stays where it was" {
  tab = meet_dot(said: fourteen_misses)
  leave_drinks(tab)
  expect_in_view(tab, [css("h1"), "How to play", "Another date"], 800)
}
