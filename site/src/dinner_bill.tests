import test_tabs { BrowserTab, css }
import ./helpers { dot_loves, slow_starter, three_courses }
import ./visits { chosen_plan, dine, guess, keep_napkin, leave_dinner, say }

with test_tabs

fn part(tab: BrowserTab, selector: Str) -> Text {
  tab.texts(css(".dinner-bill {selector} > *")).join(" | ")
}

fn finish_three_courses() -> BrowserTab {
  tab = dine(three_courses, waiter_at: [3])
  tab.click("On to the guess")
  guess(tab, [:cafe, :waking, :white, :cozy])
  tab
}

test "the bill adds up each course and the guess, and is the same after a reload" {
  tab = finish_three_courses()
  for _ in 0..2 {
    expect part(tab, ".course-starter li") == "Starter | 9 | A match | 10 | 1 miss | −1"
    expect part(tab, ".course-main li")
      == "Main | 6 | A match | 10 | 2 misses | −2 | The waiter, in 1 round | −2"
    expect part(tab, ".course-dessert li") == "Dessert | 0 | No match in 6 rounds | 0"
    expect part(tab, ".guesses li")
      == [
        "The guess | 6",
        "You guessed cafe | Dot loves cafe | 3",
        "You guessed waking | Dot loves waking | 3",
        "You guessed white | Dot loves black | 0",
        "You guessed cozy | Dot loves busy | 0",
      ].join(" | ")

    expect part(tab, ".grand-total") == "Total | 21 out of 42"
    tab.reload()
  }
}

test "each course has its napkin and its receipts, and its first receipt has no links" {
  tab = finish_three_courses()
  expect tab.texts(css(".course-title")) == ["Starter", "Main", "Dessert"]
  expect Course.all.map(course => tab.count(css("#napkin-{course.name} .stop"))) == [2, 3, 6]
  expect Course.all.map(course => tab.count(css(".course-{course.name} .receipt"))) == [2, 3, 6]
  expect tab.texts(css(".course-main .occasion"))
    == ["Round 1 · breaking the ice", "Round 2 · MOON + NEWSPAPER", "Round 3 · OWL + CANDLE"]

  chef = ".course-dessert .receipt:first-child"
  expect tab.has_text(css("{chef} h3"), "CHEF")
  expect tab.texts(css("{chef} > .items li > *")).join(" | ")
    == "cafe | Dot loves it | 3 | busy | Dot loves it | 3 | cafe | in 2 of your words | 1 | "
      + "white | in 2 of your words | 1 | Total | 8"
  expect tab.texts(css("{chef} .footnote")).first()
    == "COMPUTER also scored 8, but comes later in the alphabet."

  file = keep_napkin(tab, button: css(".course-main button"))
  expect file.name == "napkin-main.svg" and file.text().contains("Said it in 3 rounds!")
}

test "a dinner that was left has a bill for what was played, and another date is a new dinner" {
  tab = dine(["beach", "pancake", "moon"])
  leave_dinner(tab)
  guess(tab, [:cafe, :waking, :black, :cozy])
  expect part(tab, ".subtotal") == "Starter | 9 | Main | 0 | Dessert | 0 | The guess | 9"
  expect part(tab, ".course-main li") == "Main | 0 | Left after 1 miss | 0"
  expect part(tab, ".course-dessert li") == "Dessert | 0 | Not played | 0"
  expect part(tab, ".grand-total") == "Total | 18 out of 42"
  expect tab.count(css(".keepsake svg")) == 2 and tab.count(css(".receipt")) == 3

  tab.click("Another date")
  expect chosen_plan(tab) == ["Dinner"]
  expect tab.texts(css(".scoreboard dd")) == ["6", "10", "0"]
  say(tab, "beach")
  expect tab.texts(css(".trail .yours")) == ["BEACH"]
}

test "the bill shows how a costly match is made up to one heart" {
  tab = dine(slow_starter, waiter_at: [1, 2, 3, 4, 5])
  leave_dinner(tab)
  guess(tab, [:sky, :art, :red, :lazy])
  expect part(tab, ".course-starter li")
    == "Starter | 1 | A match | 10 | 5 misses | −5 | The waiter, in 5 rounds | −10 | "
      + "On the house, to make 1 | 6"
  expect part(tab, ".grand-total") == "Total | 1 out of 42"
}

test "a perfect dinner earns all 42 hearts, and the date has a remark for each stage of it" {
  tab = dine([])
  for (word, onward, opening) in [
    ("coffee", "On to the main", "“Here's the main."),
    ("newspaper", "On to dessert", "“Dessert already?"),
    ("alarm clock", "On to the guess", "“Before the bill comes…"),
  ] {
    say(tab, word)
    tab.click(onward)
    expect tab.texts(css(".remark"))[0].starts_with(opening)
  }

  guess(tab, dot_loves)
  for course in Course.all {
    expect part(tab, ".course-{course.name} li") == "{course.title} | 10 | A match | 10"
  }

  expect part(tab, ".guesses .subtotal") == "The guess | 12"
  expect part(tab, ".grand-total") == "Total | 42 out of 42"
}
