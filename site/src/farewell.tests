// The end of an evening, and the date who comes next.
import json
import test_tabs { BrowserTab, css, open_tab, wait }
import ./helpers { slow_starter }
import ./saved { Saved }
import ./visits { expect_in_view, leave_drinks, meet_dot, say }

with test_tabs

test "the focus isn't lost when the menu card and the napkin change places" {
  tab = meet_dot(said: ["beach"])
  say(tab, "pancake")
  expect tab.is_focused(css("#turn"))
  tab.click("Another date")
  expect tab.is_focused(css("#turn"))
}

test "Why those words? brings the bill up from below the window" {
  set_time_limit(2m)
  (width, height) = each((1280, 800), (390, 664))
  tab = meet_dot()
  tab.resize(width, height)
  for word in slow_starter { say(tab, word) }
  tab.scroll_by(css("#scene"), 0.0, -10_000.0)
  wait(1s)
  heading = css("h2", text: "The bill, please")
  expect tab.bounding_box(css(".restaurant")).y == 0.0
  expect tab.bounding_box(heading).y >= F64(height)
  tab.click("Why those words?")
  expect_in_view(tab, [heading], height)
}

// A date whose enthusiasms were drawn at random may match the first word.
fn end_evening(tab: BrowserTab) {
  say(tab, "sandals")
  if tab.is_visible("Call it a night") { leave_drinks(tab) }
}

test "the five dates come round in turn" {
  tab = meet_dot()
  for greeting in [
    "You must be my date. I'm Chip. I got here four hours early.",
    "Hello, I'm Ada. I prepared 900 topics and have forgotten them all.",
    "Good evening. Otto. I don't usually leave the desk.",
    "I'm Pearl! Is it warm in here, or is that my power supply?",
    "Hi! I'm Dot. Sorry about the fan, it does that when I'm nervous.",
  ] {
    end_evening(tab)
    tab.click("Another date")
    expect tab.texts(css(".remark")) == ["“{greeting}”"]
  }
}

// Ends the evening, and reads the enthusiasms off its bill.
fn confession(tab: BrowserTab) -> List<Text> {
  end_evening(tab)

  tab.texts(css(".confession b"))
}

test "another date doesn't have the enthusiasms that an earlier bill gave away" {
  tab = meet_dot()
  var shown = List<List<Text>>()
  for _ in 0..4 {
    tags = confession(tab)
    expect tags.size == 4 and not shown.has(tags)
    shown.push(tags)
    tab.click("Another date")
  }
}

test "another date starts with an empty field, and is still there after a reload" {
  tab = meet_dot(said: ["beach"])
  tab.click("coconut")
  leave_drinks(tab)
  tab.click("Another date")
  expect tab.value("Your word") == ""
  tab.reload()
  expect tab.has_text(css(".remark"), "I'm Chip.")
}

test "a new date is saved before the first word, so a reload can't get another out of it" {
  tab = open_tab("/")
  first = tab.stored(:tab, "evening")
  tab.reload()
  expect first is not none and tab.stored(:tab, "evening") == first
  end_evening(tab)
  tab.click("Another date")
  second = json.decode<Saved>(tab.stored(:tab, "evening") else "")
  expect second.said == [] and not second.is_over
  tab.reload()
  expect confession(tab) == second.enthusiasms.map(tag => copy tag.name)
}
