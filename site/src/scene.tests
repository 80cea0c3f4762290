import test_tabs { css, wait }
import ./helpers { three_courses }
import ./visits { dine, meet_dot, say, start_count }

with test_tabs

test "the bubbles count down, and then show who said what" {
  tab = meet_dot()
  expect tab.count(css(".bubble")) == 0
  start_count(tab, "beach")
  wait(600ms)
  expect tab.texts(css(".bubble")) == ["2…", "2…"]
  wait(1s)
  expect tab.texts(css(".bubble.yours b")) == ["BEACH"]
  expect tab.texts(css(".bubble.theirs b")) == ["COFFEE"]
}

test "the smile follows the latest round, from a frown to a grin" {
  tab = meet_dot()
  expect tab.count(css(".mouth")) == 0
  say(tab, "beach")
  expect tab.attribute(css(".mouth"), "d") == "M-18.0 28.0Q0 20.0 18.0 28.0Q0 20.0 -18.0 28.0Z"
  expect tab.count(css(".envelope")) == 1 and tab.count(css(".heart-eye")) == 0
  say(tab, "pancake")
  expect tab.attribute(css(".mouth"), "d") == "M-46.0 8.0Q0 90.0 46.0 8.0Q0 14.0 -46.0 8.0Z"
  expect tab.count(css(".envelope")) == 0 and tab.count(css(".heart-eye")) == 2
}

// COCONUT and PANCAKE are 28% alike, which spreads the smile by 28 × 272 / 20,000, or 0.38.
test "a near miss gets part of a smile" {
  tab = meet_dot(said: ["beach", "coconut"])
  expect tab.attribute(css(".mouth"), "d") == "M-28.7 20.4Q0 46.7 28.7 20.4Q0 32.6 -28.7 20.4Z"
  expect tab.name_of(css(".scene > svg")) == "Dot across the table, with a smile of 28%"
}

test "the smile fades again after a worse round, and the bubbles have that round's words" {
  tab = meet_dot(said: ["beach", "coconut"])
  say(tab, "ghost")
  expect tab.texts(css(".bubble b")) == ["GHOST", "CROISSANT"]
  expect tab.texts(css(".reaction .sr-only")) == ["You said ghost, and Dot said croissant."]
  expect tab.attribute(css(".mouth"), "d") == "M-18.0 28.0Q0 20.0 18.0 28.0Q0 20.0 -18.0 28.0Z"
  expect tab.name_of(css(".scene > svg")) == "Dot across the table, with a smile of 0%"
}

test "hearts rise for a match, and not for a player who leaves" {
  expect meet_dot(said: ["coffee"]).count(css(".rising")) == 12
  expect meet_dot(said: ["beach"], is_over: true).count(css(".rising")) == 0
}

test "each course is on the table until the next is called for, and drinks has no dish" {
  expect meet_dot(said: ["beach"]).count(css(".dish")) == 0
  for (count, onward, served, next) in [
    (2, "On to the main", "starter", ".dish-main"),
    (5, "On to dessert", "main", ".dish-dessert"),
    (11, "On to the guess", "dessert", ".guess-card"),
  ] {
    tab = dine(three_courses[..count])
    expect tab.count(css(".dish-{served}")) == 1
    tab.click(onward)
    expect tab.count(css(".dish-{served}")) == 0 and tab.count(css(next)) == 1
  }
}
