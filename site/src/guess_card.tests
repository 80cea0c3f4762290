import test_tabs { css }
import ./helpers { dinner_after, dot_loves, three_courses }
import ./visits { dine, guess, leave_dinner }

with test_tabs

test "the guess has every round in view, with the tags of the date's words" {
  tab = dine(three_courses, waiter_at: [3])
  tab.click("On to the guess")
  rounds = dinner_after(three_courses).rounds
  expect tab.texts(css(".guess-card h3")) == ["Starter", "Main", "Dessert"]
  expect tab.texts(css(".clues .yours")) == rounds.map(round => round.yours.shouted())
  expect tab.texts(css(".clues .theirs")) == rounds.map(round => round.theirs.shouted())
  expect tab.texts(css(".clue-tags span"))
    == rounds.flat_map(round => round.theirs.tags).map(tag => Text(tag.name))
  expect tab.has_text(css(".intro"), "You have 15 hearts so far")
  expect not tab.is_visible("Call it a night") and not tab.is_visible("Another date")
}

test "a guess needs all four, which can be changed and outlast a reload until they're handed in" {
  tab = dine(["beach"])
  leave_dinner(tab)
  guess(tab, [:cafe, :waking, :red])
  expect tab.texts(css(".complaint")) == ["Choose a mood first."] and tab.count(css("#bill")) == 0
  tab.type("color", "black")
  tab.reload()
  expect Kind.all.map(kind => tab.value(kind.name)) == ["cafe", "waking", "black", ""]
  expect tab.texts(css(".guessed")) == ["cafe", "waking", "black"]
  guess(tab, [:busy])
  for _ in 0..2 {
    expect tab.count(css("#bill")) == 1 and tab.count(css("select")) == 0
    tab.reload()
  }
}

test "the player can call it a night between courses, and a reload doesn't bring dinner back" {
  tab = dine(["beach", "pancake"])
  if each(false, true) { tab.click("On to the main") }
  leave_dinner(tab)
  tab.reload()
  expect tab.has_text(css(".intro"), "You have 9 hearts so far") and tab.count(css("#bill")) == 0
}

test "the date's face and remark show how many guesses were right" {
  right = each(0..=4)
  wrong: List<Tag> = [:sky, :art, :red, :lazy]
  tab = dine(["coffee"])
  leave_dinner(tab)
  expect tab.name_of(css(".scene > svg")) == "Dot across the table, looking nervous"
  guess(tab, dot_loves[..right] + wrong[right..])
  expect tab.name_of(css(".scene > svg")) == "Dot across the table, with a smile of {25 * right}%"
  expect tab.has_text(
    css(".remark"),
    ["Not one", "One out", "Two out", "Three out", "All four"][right],
  )
  expect tab.count(css(".rising")) == if right == 4 { 12 } else { 0 }
}
