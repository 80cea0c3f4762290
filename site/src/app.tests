import test_tabs { BrowserTab, css, open_tab, wait }
import ./visits { meet_dot, say }

with test_tabs

fn trail(tab: BrowserTab) -> Text { tab.texts(css(".trail li > *")).join(" ") }

test "both words come out together after the count, and saying the same one ends the evening" {
  tab = meet_dot()
  tab.type("Your word", "beach")
  tab.click("Say it")
  expect trail(tab) == ""
  wait(1500ms)
  expect trail(tab) == "BEACH 0% COFFEE"
  expect tab.value("Your word") == ""
  say(tab, "pancakes")
  expect trail(tab) == "BEACH 0% COFFEE PANCAKE 100% PANCAKE"
  expect not tab.is_visible("Say it")
  tab.click("Another date")
  expect trail(tab) == "" and tab.is_visible("Say it")
}

test "a repeated, unknown or missing word gets a reason, and costs no round" {
  tab = meet_dot(said: ["beach"])
  for (text, complaint) in [
    ("Beaches", "BEACH has already been said. Think of something new."),
    ("coffee", "COFFEE has already been said. Think of something new."),
    ("tiramisu", "That isn't on tonight's menu. Try another word, or pick one below."),
    ("  ", "Pick a word first."),
  ] {
    say(tab, text)
    expect tab.texts(css(".complaint")) == [complaint]
    expect trail(tab) == "BEACH 0% COFFEE"
  }

  tab.type("Your word", "t")
  expect tab.count(css(".complaint")) == 0
}

test "Enter completes half a word, and then says it" {
  tab = meet_dot()
  say(tab, "bea")
  expect tab.value("Your word") == "beach" and trail(tab) == ""
  tab.press("enter")
  wait(1500ms)
  expect trail(tab) == "BEACH 0% COFFEE"
}

test "pressing Enter again during the count plays one round, and nobody can leave mid-word" {
  tab = meet_dot(said: ["beach"])
  tab.type("Your word", "coconut")
  tab.press("enter")
  wait(500ms)
  tab.press("enter")
  expect tab.is_disabled("Call it a night")
  wait(5s)
  expect trail(tab) == "BEACH 0% COFFEE COCONUT 28% PANCAKE"
}

test "a reload keeps the evening, and one during the count leaves the word unsaid" {
  tab = meet_dot()
  say(tab, "beach")
  tab.type("Your word", "coconut")
  tab.press("enter")
  wait(500ms)
  tab.reload()
  wait(5s)
  expect trail(tab) == "BEACH 0% COFFEE"
  tab.click("Call it a night")
  tab.click("Get the bill")
  tab.reload()
  expect trail(tab) == "BEACH 0% COFFEE" and tab.is_visible("Another date")
}

test "a damaged save starts a new evening" {
  tab = open_tab("/")
  for text in ["\{", `{"partner":"dot","enthusiasms":[],"said":["beach","beach"]}`] {
    tab.store(:tab, "evening", text)
    tab.reload()
    expect trail(tab) == "" and tab.is_visible("Say it")
  }
}

test "a player who thinks better of leaving carries on" {
  tab = meet_dot(said: ["beach"])
  tab.click("Call it a night")
  tab.click("Stay")
  say(tab, "pancake")
  expect trail(tab) == "BEACH 0% COFFEE PANCAKE 100% PANCAKE"
}

test "the help gives the scoring, and closes again" {
  tab = open_tab("/")
  tab.click("How to play")
  expect tab.has_text(css("dialog"), "4 for a place, 4 for a use, 3 for a mood and 2 for a color")
  tab.click("Back to the table")
  expect tab.count(css("dialog")) == 0
}

test "the focus isn't lost when the menu card and the napkin change places" {
  tab = meet_dot(said: ["beach"])
  say(tab, "pancake")
  expect tab.is_focused(css("#turn"))
  tab.click("Another date")
  expect tab.is_focused(css("#turn"))
}

test "every screen fits a small phone" {
  tab = meet_dot(said: ["beach", "ferris wheel"])
  tab.resize(320, 640)
  expect not tab.overflows_horizontally(css("html"))
  tab.click("See the whole menu")
  expect not tab.overflows_horizontally(css("dialog"))
  tab.click("Close")
  tab.click("Call it a night")
  tab.click("Get the bill")
  expect not tab.overflows_horizontally(css("html"))
}
