// The best total, which all of a browser's tabs share.
import json
import test_tabs { BrowserTab, css, open_tab, wait }
import ./helpers { three_courses }
import ./saved { Saved }
import ./visits { dine, guess, leave_dinner, leave_drinks, meet_dot, resume }

with test_tabs

fn said_of_best(tab: BrowserTab) -> List<Text> { tab.texts(css(".new-best, .best")) }

// Each of these needs only its mood to be guessed as cozy, and handed in.
fn about_to_earn_21() -> BrowserTab {
  tab = dine(three_courses, waiter_at: [3])
  tab.click("On to the guess")
  guess(tab, [:cafe, :waking, :white])
  tab
}

fn about_to_earn_18() -> BrowserTab {
  tab = dine(["beach", "pancake", "moon"])
  leave_dinner(tab)
  guess(tab, [:cafe, :waking, :black])
  tab
}

test "a dinner counts once its guess is in, and a reload still calls it a new best" {
  set_time_limit(2m)
  tab = about_to_earn_21()
  watcher = open_tab("/")
  expect said_of_best(watcher) == []
  guess(tab, [:cozy])
  for _ in 0..2 {
    expect said_of_best(tab) == ["A new best", "Your best: 21"]
    tab.reload()
  }

  expect said_of_best(watcher) == ["Your best: 21"]
  tab.close()
  expect said_of_best(open_tab("/")) == ["Your best: 21"]
}

test "a lower total, a tie and an evening of drinks all leave the best as it was" {
  set_time_limit(2m)
  first = about_to_earn_21()
  guess(first, [:cozy])
  for tab in [about_to_earn_18(), about_to_earn_21()] {
    guess(tab, [:cozy])
    expect said_of_best(tab) == ["Your best: 21"]
    tab.reload()
    expect said_of_best(tab) == ["Your best: 21"]
  }

  drinks = meet_dot(said: ["beach"])
  leave_drinks(drinks)
  expect said_of_best(drinks) == []
  drinks.click("Another date")
  expect said_of_best(drinks) == ["Your best: 21"]
}

test "of two dinners that are being guessed at once, the higher is the best, in either order" {
  set_time_limit(2m)
  (high, low) = (about_to_earn_21(), about_to_earn_18())
  for tab in each([high, low], [low, high]) { guess(tab, [:cozy]) }

  expect said_of_best(high) == ["A new best", "Your best: 21"]
  expect said_of_best(low) == ["Your best: 21"]
}

test "a page that wasn't told of a higher best doesn't save over it" {
  tab = about_to_earn_18()
  tab.store(:local, "best", "30", is_heard: false)
  guess(tab, [:cozy])
  expect said_of_best(tab) == ["Your best: 30"] and tab.stored(:local, "best") == "30"

  tab.hide()
  tab.store(:local, "best", "33", is_heard: false)
  tab.show()
  wait(10ms)
  expect said_of_best(tab) == ["Your best: 33"]
}

test "a first dinner is a new best, even with no hearts" {
  tab = dine(["beach"])
  leave_dinner(tab)
  guess(tab, [:sky, :art, :red, :lazy])
  expect said_of_best(tab) == ["A new best", "Your best: 0"]
}

test "a dinner that an update dropped doesn't pass its new best on to the next" {
  tab = resume(Saved { partner: :dot, enthusiasms: [], said: ["tiramisu"], was_new_best: true })
  expect json.decode<Saved>(tab.stored(:tab, "evening") else "").was_new_best == false
}
