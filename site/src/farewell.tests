// The end of an evening, and the date who comes next.
import json
import test_tabs { BrowserTab, css, open_tab }
import ./saved { Saved }
import ./visits { leave_drinks, meet_dot, say }

with test_tabs

test "the focus isn't lost when the menu card and the napkin change places" {
  tab = meet_dot(said: ["beach"])
  say(tab, "pancake")
  expect tab.is_focused(css("#turn"))
  tab.click("Another date")
  expect tab.is_focused(css("#turn"))
}

// Plays one round, gets the bill, and reads the enthusiasms off it.
fn confession(tab: BrowserTab) -> List<Text> {
  say(tab, "sandals")
  if tab.is_visible("Call it a night") { leave_drinks(tab) }

  tab.texts(css(".confession b"))
}

test "another date doesn't have the enthusiasms that an earlier bill gave away" {
  tab = meet_dot()
  var shown = List<List<Text>>()
  for _ in 0..4 {
    tags = confession(tab)
    expect tags.size == 4 and not shown.has(tags)
    shown.push(tags)
    tab.click("Another date")
  }
}

test "another date starts with an empty field, and is still there after a reload" {
  tab = meet_dot(said: ["beach"])
  tab.click("coconut")
  leave_drinks(tab)
  tab.click("Another date")
  expect tab.value("Your word") == ""
  tab.reload()
  expect tab.has_text(css(".remark"), "I'm Chip.")
}

test "a new date is saved before the first word, so a reload can't get another out of it" {
  tab = open_tab("/")
  first = tab.stored(:tab, "evening")
  tab.reload()
  expect first is not none and tab.stored(:tab, "evening") == first
  _ = confession(tab)
  tab.click("Another date")
  second = json.decode<Saved>(tab.stored(:tab, "evening") else "")
  expect second.said == [] and not second.is_over
  tab.reload()
  expect confession(tab) == second.enthusiasms.map(tag => copy tag.name)
}
