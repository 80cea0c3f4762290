import test_tabs { css, wait }
import ./helpers { dinner_after, three_courses, word }
import ./visits { meet_dot, offered, say }

with test_tabs

test "an idea shows its links, and is said only when the player says so" {
  tab = meet_dot(said: ["beach"])
  expect tab.texts(css(".menu-card h2")) == ["What's between BEACH and COFFEE?"]
  expect tab.texts(css("[aria-label=coconut] .dots")) == ["●●●◆◆"]
  tab.click("coconut")
  expect tab.value("Your word") == "coconut" and tab.is_focused("Say it")
  expect tab.texts(css(".draft-tags .linked"))
    == ["●seaside", "●tropics", "◆drinking", "◆brown", "●lazy"]
  wait(5s)
  expect tab.count(css(".trail li")) == 1
  tab.click("Say it")
  wait(1500ms)
  expect tab.texts(css(".menu-card h2")) == ["What's between COCONUT and PANCAKE?"]
  expect offered(tab).size == 12 and not offered(tab).has("coffee")
}

test "tags narrow the words, and are let go in the next round" {
  tab = meet_dot(said: ["beach"])
  tab.click("seaside")
  tab.click("drinking")
  expect offered(tab) == ["cocktail", "coconut"]
  tab.click("busy")
  expect tab.is_visible("No unsaid word has all of those tags. Try letting one go.")
  tab.click("busy")
  expect offered(tab) == ["cocktail", "coconut"]
  tab.click("Back to ideas")
  expect offered(tab).size == 12
  tab.click("seaside")
  say(tab, "cocktail")
  expect tab.is_visible("A few ideas")
}

test "the word can't be changed once the count has begun" {
  tab = meet_dot(said: ["beach"])
  tab.click("coconut")
  tab.click("Say it")
  tab.click("pancake")
  expect tab.value("Your word") == "coconut"
  wait(1500ms)
  expect tab.texts(css(".trail .yours")) == ["BEACH", "COCONUT"]
}

test "the whole menu has every unsaid word, and hands the chosen one to the field" {
  tab = meet_dot(said: ["beach"])
  tab.click("See the whole menu")
  expect tab.count(css("dialog .name")) == all_words.size - 2
  tab.click("space")
  tab.click("green")
  expect tab.texts(css("dialog .name")) == ["alien"] and tab.is_visible("1 word")
  tab.click("alien")
  expect tab.count(css("dialog")) == 0
  expect tab.value("Your word") == "alien" and tab.is_focused("Say it")
  tab.click("See the whole menu")
  tab.press("escape")
  expect tab.count(css("dialog")) == 0 and tab.value("Your word") == "alien"
}

test "in a later round, the card and the whole menu go by the latest two words" {
  tab = meet_dot(said: ["beach", "ghost"])
  expect tab.texts(css(".menu-card .eyebrow")) == ["Round 3"]
  for name in ["ghost", "pancake"] {
    expect tab.texts(css("[aria-label='Tags of {name}'] button"))
      == word(name).tags.map(tag => copy tag.name)
  }

  // COCONUT is white like GHOST, and for eating and lazy like PANCAKE.
  tab.click("See the whole menu")
  expect tab.texts(css("dialog [aria-label=coconut] .dots")) == ["●◆◆"]
}

test "a course's random ideas leave out every word that's been said" (seed: u16) {
  rounds = dinner_after(three_courses).rounds
  words = random_words(seed, rounds)
  expect Set.of(words.map(word => word.name)).size == 12
  expect not words.any(word => rounds.any(round => round.includes(word)))
}
