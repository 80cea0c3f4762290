import json
import test_tabs { BrowserTab, css, open_tab, wait }
import ./collection { all_words }
import ./helpers
import ./saved { Saved }
import ./visits { leave_drinks, meet_dot, resume, say, start_count }

with test_tabs

fn trail(tab: BrowserTab) -> Text { tab.texts(css(".trail li > *")).join(" ") }

test "both words come out together after the count, and saying the same one ends the evening" {
  tab = meet_dot()
  tab.type("Your word", "beach")
  tab.click("Say it")
  expect trail(tab) == ""
  wait(1500ms)
  expect trail(tab) == "BEACH 0% COFFEE"
  expect tab.value("Your word") == ""
  say(tab, "pancakes")
  expect trail(tab) == "BEACH 0% COFFEE PANCAKE 100% PANCAKE"
  expect not tab.is_visible("Say it")
  tab.click("Another date")
  expect trail(tab) == "" and tab.is_visible("Say it")
  expect tab.has_text(css(".remark"), "I'm Chip.")
}

test "a repeated, unknown or missing word gets a reason, and costs no round" {
  tab = meet_dot(said: ["beach"])
  for (text, complaint) in [
    ("Beaches", "BEACH has already been said. Think of something new."),
    ("coffee", "COFFEE has already been said. Think of something new."),
    ("tiramisu", "That isn't on tonight's menu. Try another word, or pick one below."),
    ("  ", "Pick a word first."),
  ] {
    say(tab, text)
    expect tab.texts(css(".complaint")) == [complaint]
    expect trail(tab) == "BEACH 0% COFFEE"
  }

  tab.type("Your word", "t")
  expect tab.count(css(".complaint")) == 0
}

test "Enter completes half a word, and then says it" {
  tab = meet_dot()
  say(tab, "bea")
  expect tab.value("Your word") == "beach" and trail(tab) == ""
  tab.press("enter")
  wait(1500ms)
  expect trail(tab) == "BEACH 0% COFFEE"
}

test "Enter doesn't spend a round on a word that the player wasn't typing" {
  (text, completed) =
    each(("bu", "burger"), ("ice s", "ice skates"), ("milks", "milkshake"), ("stares", "stares"))
  tab = meet_dot()
  say(tab, text)
  expect trail(tab) == "" and tab.value("Your word") == completed
}

test "a suggestion that has been said is shown, but Enter passes over it" {
  tab = meet_dot(said: ["beach"])
  tab.type("Your word", "bea")
  expect tab.texts(css("[role=option][aria-disabled=true]")) == ["🏖️ beach already said"]
  tab.press("enter")
  expect tab.value("Your word") == "bear"
}

test "pressing Enter again during the count plays one round, and nobody can leave mid-word" {
  tab = meet_dot(said: ["beach"])
  start_count(tab, "coconut")
  wait(500ms)
  tab.press("enter")
  expect tab.is_disabled("Call it a night")
  wait(5s)
  expect trail(tab) == "BEACH 0% COFFEE COCONUT 28% PANCAKE"
}

test "a reload keeps the evening, and one during the count leaves the word unsaid" {
  tab = meet_dot()
  say(tab, "beach")
  start_count(tab, "coconut")
  wait(500ms)
  tab.reload()
  wait(5s)
  expect trail(tab) == "BEACH 0% COFFEE"
  leave_drinks(tab)
  tab.reload()
  expect trail(tab) == "BEACH 0% COFFEE" and tab.is_visible("Another date")
}

test "a damaged save starts a new evening" {
  tab = open_tab("/")
  for text in ["\{", `{"partner":"dot","enthusiasms":[],"said":["beach","beach"]}`] {
    tab.store(:tab, "evening", text)
    tab.reload()
    expect trail(tab) == "" and tab.is_visible("Say it")
  }
}

test "adding a word to the collection doesn't turn a saved match into a miss" {
  menu = all_words.filter(word => word.name != "pancake")
  evening = helpers.drinks_after(["beach", "coconut"], menu: menu)
  expect evening.is_matched()

  // With PANCAKE on the menu, Dot wouldn't have said COCONUT, so that evening can't be resumed.
  tab = resume(Saved.of(:dot, evening))
  expect trail(tab) == "" and tab.is_visible("Say it")
}

test "a player who thinks better of leaving carries on" {
  tab = meet_dot(said: ["beach"])
  tab.click("Call it a night")
  tab.click("Stay")
  say(tab, "pancake")
  expect trail(tab) == "BEACH 0% COFFEE PANCAKE 100% PANCAKE"
}

test "the help gives the scoring, and closes again" {
  tab = open_tab("/")
  tab.click("How to play")
  expect tab.has_text(css("dialog"), "4 for a place, 4 for a use, 3 for a mood and 2 for a color")
  for phrase in [
    "counts 3 times.",
    "which earn 3 each.",
    "after that, up to 4.",
    "hearts, out of 42,",
    "or after 6 misses.",
    "earns 10, less 1 for each miss in that course and 2 for each round with the waiter, but at least 1.",
    "Each right one earns 3 hearts",
    "Once the bill comes, a note on the napkin gives the tag",
  ] {
    expect tab.has_text(css("dialog"), phrase)
  }

  tab.click("Back to the table")
  expect tab.count(css("dialog")) == 0
}

test "on a phone, the help opens at the rules and not at its end" {
  tab = meet_dot()
  tab.resize(360, 640)
  tab.click("How to play")
  wait(1s)
  expect tab.bounding_box(css("dialog ol")).y > 0.0
}

test "every dialog opens with its title on the screen, whichever way a phone is held" {
  set_time_limit(2m)
  (width, height) = each((320, 568), (740, 340))
  tab = meet_dot(said: ["beach"])
  tab.resize(width, height)
  for opener in ["Call it a night", "See the whole menu", "How to play"] {
    tab.click(opener)
    wait(1s)
    title = tab.bounding_box(css("dialog h2"))
    expect tab.bounding_box(css("dialog")).y <= title.y and title.y + title.height <= F64(height)
    tab.press("escape")
    wait(1s)
  }
}

test "the focus isn't lost when the menu card and the napkin change places" {
  tab = meet_dot(said: ["beach"])
  say(tab, "pancake")
  expect tab.is_focused(css("#turn"))
  tab.click("Another date")
  expect tab.is_focused(css("#turn"))
}

test "every screen fits a small phone" {
  tab = meet_dot(said: ["beach", "ferris wheel"])
  tab.resize(320, 640)
  expect not tab.overflows_horizontally(css("html"))
  tab.click("See the whole menu")
  expect not tab.overflows_horizontally(css("dialog"))
  tab.click("Close")
  leave_drinks(tab)
  expect not tab.overflows_horizontally(css("html"))
}

// Both dates open with COFFEE, but they've sealed different words for the second round.
test "nothing on the screen gives away the sealed word or the enthusiasms" {
  one = meet_dot(said: ["beach"])
  other = resume(Saved {
    partner: :dot,
    enthusiasms: [:drinking, :brown, :black, :busy],
    said: ["beach"],
  })

  expect one.screen() == other.screen()
  say(one, "ghost")
  say(other, "ghost")
  expect one.texts(css(".trail .theirs")) == ["COFFEE", "PANCAKE"]
  expect other.texts(css(".trail .theirs")) == ["COFFEE", "COCONUT"]
}

// Plays one round, gets the bill, and reads the enthusiasms off it.
fn confession(tab: BrowserTab) -> List<Text> {
  say(tab, "sandals")
  if tab.is_visible("Call it a night") { leave_drinks(tab) }

  tab.texts(css(".confession b"))
}

test "another date doesn't have the enthusiasms that an earlier bill gave away" {
  tab = meet_dot()
  var shown = List<List<Text>>()
  for _ in 0..4 {
    tags = confession(tab)
    expect tags.size == 4 and not shown.has(tags)
    shown.push(tags)
    tab.click("Another date")
  }
}

test "another date starts with an empty field, and is still there after a reload" {
  tab = meet_dot(said: ["beach"])
  tab.click("coconut")
  leave_drinks(tab)
  tab.click("Another date")
  expect tab.value("Your word") == ""
  tab.reload()
  expect tab.has_text(css(".remark"), "I'm Chip.")
}

test "a new date is saved before the first word, so a reload can't get another out of it" {
  tab = open_tab("/")
  first = tab.stored(:tab, "evening")
  tab.reload()
  expect first is not none and tab.stored(:tab, "evening") == first
  _ = confession(tab)
  tab.click("Another date")
  second = json.decode<Saved>(tab.stored(:tab, "evening") else "")
  expect second.said == [] and not second.is_over
  tab.reload()
  expect confession(tab) == second.enthusiasms.map(tag => copy tag.name)
}

test "the date keeps to its word, whatever the player types, starts to say or nearly does" {
  tab = meet_dot(said: ["beach"])
  start_count(tab, "pancake")
  wait(1s)
  tab.reload()
  say(tab, "coffee")
  tab.click("Call it a night")
  tab.click("Stay")
  tab.click("pancake")
  say(tab, each("ghost", "coconut", "pancake"))
  expect tab.texts(css(".trail .theirs")) == ["COFFEE", "PANCAKE"]
}

test "two tabs have separate dates, even when both speak at once" {
  (one, other) = (meet_dot(), meet_dot())
  for (tab, text) in [(one, "beach"), (other, "ghost")] { start_count(tab, text) }

  wait(1500ms)
  one.reload()
  other.reload()
  expect trail(one) == "BEACH 0% COFFEE" and trail(other) == "GHOST 0% COFFEE"
}

test "random clicking and typing never breaks the page" {
  set_time_limit(2m)
  meet_dot(said: ["beach"]).run_random_steps(80)
}

test "an evening that uses up the whole menu still gets its napkin and its bill" {
  set_time_limit(2m)
  evening = helpers.longest_evening()
  tab = resume(Saved.of(:dot, evening))
  expect tab.count(css(".receipt")) == all_words.size.ceil_div(2)
  expect tab.count(css("#napkin .stop")) == all_words.size.ceil_div(2)

  // These are the longest receipts that any test sees, and none may be cut short.
  var line_count = 0
  for at, round in evening.rounds {
    line_count += evening.outlook_before(at).credits(round.theirs).size
  }

  expect tab.count(css(".receipt > .items > li:not(.total)")) == line_count
}
