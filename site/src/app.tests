// The page as a whole. The tests of each part of it are in that part's file.
import test_tabs { css, open_tab, wait }
import ./saved { Saved }
import ./visits { expect_in_view, leave_drinks, meet_dot, offered, resume, say, trail }

with test_tabs

test "both words come out together after the count, and saying the same one ends the evening" {
  tab = meet_dot()
  tab.type("Your word", "beach")
  tab.click("Say it")
  expect trail(tab) == ""
  wait(1500ms)
  expect trail(tab) == "BEACH 0% COFFEE"
  expect tab.value("Your word") == ""
  say(tab, "pancakes")
  expect trail(tab) == "BEACH 0% COFFEE PANCAKE 100% PANCAKE"
  expect not tab.is_visible("Say it")
  tab.click("Another date")
  expect trail(tab) == "" and tab.is_visible("Say it")
  expect tab.has_text(css(".remark"), "I'm Chip.")
}

// The second date loves what BEACH has, and so matches it at once.
test "the README's example runs as shown, whoever the date is" {
  set_time_limit(2m)
  beach_lover = Saved { partner: :ada, enthusiasms: [:seaside, :swimming, :gold, :cheerful] }
  date = each(0..3)
  tab = match date {
    0 => meet_dot()
    1 => resume(beach_lover)
    else => open_tab("/")
  }

  tab.type("Your word", "hon")
  tab.click("Say it")
  expect tab.is_visible("That isn't a whole word on tonight's menu. Did you mean HONEY?")
  tab.type("Your word", "beach")
  tab.click("Say it")
  wait(1500ms)
  expect tab.texts(css(".bubble.yours b")) == ["BEACH"]
  if date == 1 { expect tab.texts(css(".bubble.theirs b")) == ["BEACH"] }
  if tab.texts(css(".bubble.theirs b")) != ["BEACH"] {
    expect tab.is_visible("A few ideas")
    tab.click(offered(tab)[0])
    tab.click("Say it")
    wait(1500ms)
    expect tab.count(css(".trail li")) == 2
    if tab.is_visible("Call it a night") { leave_drinks(tab) }
  }

  expect tab.is_visible(css("#napkin"))
  tab.click("Why those words?")
  expect_in_view(tab, [css("#bill h2")], 800)
  tab.click("Another date")
  expect tab.is_visible("Break the ice with any word.")
}

test "random clicking and typing never breaks the page" {
  set_time_limit(2m)
  meet_dot(said: ["beach"]).run_random_steps(80)
}
