// What the page saves, and what it makes of a save as it starts.
import test_tabs { css, open_tab, wait }
import ./collection { all_words }
import ./helpers { drinks_after }
import ./saved { Saved }
import ./visits { leave_drinks, meet_dot, resume, say, start_count, trail }

with test_tabs

test "a reload keeps the evening, and one during the count leaves the word unsaid" {
  tab = meet_dot()
  say(tab, "beach")
  start_count(tab, "coconut")
  wait(500ms)
  tab.reload()
  wait(5s)
  expect trail(tab) == "BEACH 0% COFFEE"
  leave_drinks(tab)
  tab.reload()
  expect trail(tab) == "BEACH 0% COFFEE" and tab.is_visible("Another date")
}

test "two tabs have separate dates, even when both speak at once" {
  (one, other) = (meet_dot(), meet_dot())
  for (tab, text) in [(one, "beach"), (other, "ghost")] { start_count(tab, text) }

  wait(1500ms)
  one.reload()
  other.reload()
  expect trail(one) == "BEACH 0% COFFEE" and trail(other) == "GHOST 0% COFFEE"
}

test "a damaged save starts a new evening" {
  tab = open_tab("/")
  for text in ["\{", `{"partner":"dot","enthusiasms":[],"said":["beach","beach"]}`] {
    tab.store(:tab, "evening", text)
    tab.reload()
    expect trail(tab) == "" and tab.is_visible("Say it")
  }
}

test "adding a word to the collection doesn't turn a saved match into a miss" {
  menu = all_words.filter(word => word.name != "pancake")
  evening = drinks_after(["beach", "coconut"], menu: menu)
  expect evening.is_matched()

  // With PANCAKE on the menu, Dot wouldn't have said COCONUT, so that evening can't be resumed.
  tab = resume(Saved.of(:dot, evening))
  expect trail(tab) == "" and tab.is_visible("Say it")
}

test "an evening that was saved before there was dinner comes back as drinks" {
  tab = open_tab("/")
  tab.store(
    :tab,
    "evening",
    `{"partner":"dot","enthusiasms":["cafe","waking","black","busy"],"said":["beach"],"heard":["coffee"],"is_over":false}`,
  )
  tab.reload()
  expect tab.texts(css(".eyebrow")) == ["Round 2"]
  say(tab, "pancake")
  expect tab.count(css("#napkin")) == 1 and tab.count(css(".receipt")) == 2
}
