// What the page saves, and what it makes of a save as it starts.
import test_tabs { css, open_tab, wait }
import ./collection { all_words }
import ./helpers { drinks_after }
import ./saved { Saved }
import ./visits { leave_drinks, load, meet_dot, offered, resume, say, score, start_count, trail }

with test_tabs

test "a reload keeps the evening, and one during the count leaves the word unsaid" {
  tab = meet_dot()
  say(tab, "beach")
  start_count(tab, "coconut")
  wait(500ms)
  tab.reload()
  wait(5s)
  expect trail(tab) == "BEACH 0% COFFEE"
  leave_drinks(tab)
  tab.reload()
  expect trail(tab) == "BEACH 0% COFFEE" and tab.is_visible("Another date")
}

test "two tabs have separate dates, even when both speak at once" {
  (one, other) = (meet_dot(), meet_dot())
  for (tab, text) in [(one, "beach"), (other, "ghost")] { start_count(tab, text) }

  wait(1500ms)
  one.reload()
  other.reload()
  expect trail(one) == "BEACH 0% COFFEE" and trail(other) == "GHOST 0% COFFEE"
}

test "a damaged save starts a new evening" {
  tab = open_tab("/")
  for text in ["\{", `{"partner":"dot","enthusiasms":[],"said":["beach","beach"]}`] {
    tab.store(:tab, "evening", text)
    tab.reload()
    expect trail(tab) == "" and tab.is_visible("Say it")
  }
}

test "adding a word to the collection doesn't turn a saved match into a miss" {
  menu = all_words.filter(word => word.name != "pancake")
  evening = drinks_after(["beach", "coconut"], menu: menu)
  expect evening.is_matched()

  // With PANCAKE on the menu, Dot wouldn't have said COCONUT, so that evening can't be resumed.
  tab = resume(Saved.of(:dot, evening))
  expect trail(tab) == "" and tab.is_visible("Say it")
}

// A save as the page wrote it, with these fields after the date and its enthusiasms. The text is
// spelled out, so that it can't follow a change to `Saved`.
fn dots_save(fields: Str) -> Text {
  `{"partner":"dot","enthusiasms":["cafe","waking","black","busy"],` + fields + `}`
}

test "an evening that was saved before there was dinner comes back as drinks" {
  tab = load(dots_save(`"said":["beach"],"heard":["coffee"],"is_over":false`))
  expect tab.texts(css(".eyebrow")) == ["Round 2"]
  say(tab, "pancake")
  expect tab.count(css("#napkin")) == 1 and tab.count(css(".receipt")) == 2
}

test "an evening that was left before there was dinner is still over" {
  heard = each("", `,"heard":["coffee"]`)
  tab = load(dots_save(`"said":["beach"],"is_over":true` + heard))
  expect tab.is_visible("Another date") and not tab.is_visible("Say it")
  expect tab.texts(css(".receipt h3")) == ["☕ COFFEE"]
}

test "a dinner comes back with its waiter and its hearts, and is saved again just as it was" {
  text = dots_save(
    `"said":["beach","pancake","moon"],"heard":["coffee","pancake","newspaper"],"is_over":false,`
      + `"plan":"dinner","stage":"talking","waiter":[false,true,false,true],"guess":[],`
      + `"was_new_best":false`
  )
  tab = load(text)
  expect tab.texts(css(".eyebrow")) == ["Main · Round 2"] and offered(tab).size == 12
  expect score(tab) == "Rounds left 5 A match earns 7 Hearts so far 7"
  expect tab.stored(:tab, "evening") == text
}
