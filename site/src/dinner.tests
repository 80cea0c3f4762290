// Dinner on the page, from the choice to dessert's napkin.
import test_tabs { css, open_tab, wait }
import ./helpers { slow_starter, three_courses }
import ./visits {
  chosen_plan, dine, guess, keep_napkin, leave_drinks, meet_dot, offered, say, score, start_count,
}

with test_tabs

const ask = "Ask the waiter (2 hearts)"

test "a new tab is drinks, and the choice is open until the first word" {
  expect chosen_plan(open_tab("/")) == ["Drinks"]

  tab = meet_dot()
  for plan in ["Dinner", "Drinks", "Dinner"] {
    tab.click(plan)
    expect chosen_plan(tab) == [plan] and tab.has_text(css(".remark"), "I'm Dot.")
  }

  tab.reload()
  expect chosen_plan(tab) == ["Dinner"] and chosen_plan(open_tab("/")) == ["Drinks"]
  start_count(tab, "beach")
  expect tab.is_disabled("Drinks")
  wait(1500ms)
  expect chosen_plan(tab) == [] and tab.texts(css(".trail .theirs")) == ["COFFEE"]
  expect tab.texts(css(".eyebrow")) == ["Starter · Round 2"] and offered(tab) == []
  expect score(tab) == "Rounds left 5 A match earns 9 Hearts so far 0"
}

test "a match at dinner brings the course's napkin, and nothing that ends the evening" {
  tab = dine(["beach"])
  say(tab, "pancake")
  for _ in 0..2 {
    expect tab.count(css("#napkin-starter .stop")) == 2 and tab.count(css(".rising")) == 12
    expect score(tab) == "The starter earns 9 Hearts so far 9"
    expect tab.count(css("#bill, .confession, .envelope")) == 0
    expect not tab.is_visible("Another date") and tab.is_visible("Call it a night")
    tab.reload()
  }

  file = keep_napkin(tab)
  expect file.name == "napkin-starter.svg" and file.text().contains("Said it in 2 rounds!")
}

test "the main starts afresh, but the starter's words stay said" {
  tab = dine(["beach", "pancake"])
  tab.double_click("On to the main")
  tab.reload()
  for name in ["COFFEE", "PANCAKE"] {
    say(tab, name)
    expect tab.texts(css(".complaint")) == ["{name} has already been said. Think of something new."]
  }

  expect tab.texts(css(".eyebrow")) == ["Main · Round 1"] and not tab.is_visible(ask)
  expect score(tab) == "Rounds left 6 A match earns 10 Hearts so far 9"
  expect tab.count(css(".last-words, .bubble, .closeness, .dots, .plans")) == 0
  expect tab.count(css(".envelope")) == 1 and offered(tab).size == 12
  tab.click("See the whole menu")
  expect tab.count(css("dialog .dots")) == 0 and tab.count(css("dialog [aria-label=coffee]")) == 0
  tab.click("Close")
  say(tab, "moon")
  expect tab.texts(css(".menu-card h2")) == ["What's between MOON and NEWSPAPER?"]
  expect tab.texts(css(".trails h3, .trail .yours"))
    == ["Starter", "BEACH", "PANCAKE", "Main", "MOON"]
}

test "the sixth miss ends a course, whose napkin has its own rounds alone" {
  tab = dine(three_courses[..10], waiter_at: [3])
  say(tab, "sheep")
  expect tab.name_of(css("#napkin-dessert"))
    == "A napkin sketch of both trails: cat and chef, then dog and mouse, then horse and hedgehog, "
      + "then cow and rabbit, then pig and panda, then sheep and goat"
  expect score(tab) == "The dessert earns 0 Hearts so far 15"
  expect tab.is_visible("On to the guess") and tab.count(css(".rising")) == 0
}

test "the waiter's ideas are paid for once, outlast a reload, and go with the round" {
  tab = dine(["beach", "pancake", "moon"])
  tab.type("Your word", "owl")
  tab.double_click(ask)
  expect tab.value("Your word") == "owl"
  for _ in 0..2 {
    expect offered(tab).join(", ")
      == "airplane, candle, cloud, comet, computer, dove, lightning, poem, rain, satellite, "
        + "skyscraper, sunrise"
    expect score(tab) == "Rounds left 5 A match earns 7 Hearts so far 9" and not tab.is_visible(ask)
    tab.reload()
  }

  say(tab, "owl")
  expect offered(tab) == [] and tab.is_visible(ask)
  expect score(tab) == "Rounds left 4 A match earns 6 Hearts so far 9"
  say(tab, "chess")
  expect score(tab) == "The main earns 6 Hearts so far 15"
}

test "browsing is free, and is no way round the waiter" {
  tab = dine(["beach"])
  tab.click("seaside")
  tab.click("drinking")
  expect offered(tab) == ["cocktail", "coconut"]
  tab.click("Back to ideas")
  expect offered(tab) == []
  tab.click("See the whole menu")
  tab.click("coconut")
  expect score(tab) == "Rounds left 5 A match earns 9 Hearts so far 0"
  tab.click("Say it")
  expect tab.is_disabled(ask)
}

test "a slow starter earns 5, or 1 with the waiter in every round, and the main starts at 10" {
  (asks, earned) = each((false, 5), (true, 1))
  tab = dine(["beach"])
  for name in slow_starter[1..] {
    if asks { tab.click(ask) }
    say(tab, name)
  }

  expect score(tab) == "The starter earns {earned} Hearts so far {earned}"
  tab.click("On to the main")
  say(tab, "newspaper")
  expect score(tab) == "The main earns 10 Hearts so far {earned + 10}"
}

test "drinks goes on past a sixth miss, with free ideas and no hearts" {
  tab = meet_dot(said: slow_starter[..5])
  say(tab, "crown")
  expect tab.texts(css(".trail .theirs")).last() == "BELL"
  expect tab.texts(css(".eyebrow")) == ["Round 7"] and offered(tab).size == 12
  expect score(tab) == "" and not tab.is_visible(ask)
  leave_drinks(tab)
  expect tab.count(css("#napkin .stop")) == 6 and tab.count(css(".receipt")) == 6
}

test "a double click in the whole menu doesn't call the waiter who's behind it" {
  set_time_limit(2m)
  tab = dine(["beach"])
  button = tab.bounding_box(ask)
  tab.click("See the whole menu")
  wait(1s)
  name = tab.texts(css("dialog .name"))[..60].first_where(name => {
    box = tab.bounding_box(name)
    button.x < box.x + box.width / 2.0 < button.x + button.width
      and button.y < box.y + box.height / 2.0 < button.y + button.height
  }) else panic("one of the words should be over the waiter's button")

  tab.double_click(name)
  expect tab.value("Your word") == name and tab.is_visible(ask)
}

test "a double click hands in one guess, and leaves the bill on the table" {
  tab = dine(three_courses, waiter_at: [3])
  tab.double_click("On to the guess")
  guess(tab, [:cafe, :waking, :white])
  tab.type("mood", "cozy")
  tab.double_click("Hand in my guess")
  expect tab.texts(css(".grand-total .hearts, .new-best")) == ["21 out of 42", "A new best"]
}

test "random clicking and typing never breaks dinner" {
  set_time_limit(3m)
  dine(three_courses[..each(1, 11)]).run_random_steps(60)
}
