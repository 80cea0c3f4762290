// Dinner on the page, from the choice to dessert's napkin.
import test_tabs { BrowserTab, css, open_tab, wait }
import ./helpers { three_courses }
import ./visits { dine, meet_dot, resume, say }
import ./saved { Saved }

with test_tabs

fn chosen(tab: BrowserTab) -> List<Text> { tab.texts(css(".plans [aria-pressed=true]")) }

fn offered(tab: BrowserTab) -> List<Text> { tab.texts(css(".offered .name")) }

test "a new tab is drinks, and the choice is open until the first word" {
  expect chosen(open_tab("/")) == ["Drinks"]

  tab = meet_dot()
  for plan in ["Dinner", "Drinks", "Dinner"] {
    tab.click(plan)
    expect chosen(tab) == [plan] and tab.has_text(css(".remark"), "I'm Dot.")
  }

  tab.reload()
  expect chosen(tab) == ["Dinner"] and chosen(open_tab("/")) == ["Drinks"]
  tab.type("Your word", "beach")
  tab.press("enter")
  expect tab.is_disabled("Drinks")
  wait(1500ms)
  expect chosen(tab) == [] and tab.texts(css(".trail .theirs")) == ["COFFEE"]
  expect tab.texts(css(".eyebrow")) == ["Starter · Round 2"]
}

test "a match at dinner brings the course's napkin, and nothing that ends the evening" {
  tab = dine(["beach"])
  say(tab, "pancake")
  for _ in 0..2 {
    expect tab.count(css("#napkin-starter .stop")) == 2 and tab.count(css(".rising")) == 12
    expect tab.count(css("#bill, .confession, .envelope")) == 0
    expect not tab.is_visible("Another date") and tab.is_visible("Call it a night")
    tab.reload()
  }

  tab.click("Keep the napkin")
  [file] = tab.downloads() else panic("there should be one download")
  expect file.name == "napkin-starter.svg" and file.text().contains("Said it in 2 rounds!")
}

test "the main starts afresh, but the starter's words stay said" {
  tab = dine(["beach", "pancake"])
  tab.double_click("On to the main")
  tab.reload()
  for name in ["COFFEE", "PANCAKE"] {
    say(tab, name)
    expect tab.texts(css(".complaint")) == ["{name} has already been said. Think of something new."]
  }

  expect tab.texts(css(".eyebrow")) == ["Main · Round 1"]
  expect tab.count(css(".last-words, .bubble, .closeness, .dots, .plans")) == 0
  expect tab.count(css(".envelope")) == 1 and offered(tab).size == 12
  tab.click("See the whole menu")
  expect tab.count(css("dialog .dots")) == 0 and tab.count(css("dialog [aria-label=coffee]")) == 0
  tab.click("Close")
  say(tab, "moon")
  expect tab.texts(css(".menu-card h2")) == ["What's between MOON and NEWSPAPER?"]
  expect tab.texts(css(".trails h3, .trail .yours"))
    == ["Starter", "BEACH", "PANCAKE", "Main", "MOON"]
}

test "the sixth miss ends a course, whose napkin has its own rounds alone" {
  tab = dine(three_courses[..10])
  say(tab, "sheep")
  expect tab.name_of(css("#napkin-dessert"))
    == "A napkin sketch of both trails: cat and chef, then dog and mouse, then horse and hedgehog, "
      + "then cow and rabbit, then pig and panda, then sheep and goat"
  expect tab.is_visible("On to the guess") and tab.count(css(".rising")) == 0
}

test "an evening that was saved before there was dinner comes back as drinks" {
  tab = open_tab("/")
  tab.store(
    :tab,
    "evening",
    `{"partner":"dot","enthusiasms":["cafe","waking","black","busy"],"said":["beach"],"heard":["coffee"],"is_over":false}`,
  )
  tab.reload()
  expect tab.texts(css(".eyebrow")) == ["Round 2"]
  say(tab, "pancake")
  expect tab.count(css("#napkin")) == 1 and tab.count(css(".receipt")) == 2
}
