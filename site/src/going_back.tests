// The Back button can bring back a page that the browser had put to sleep, while a second copy
// played on in the same tab. The sleeper isn't told of what was saved meanwhile.
import json
import test_tabs { BrowserTab, css, wait }
import ./helpers { dinner_after, three_courses, word }
import ./saved { Saved }
import ./visits { long_evening, meet_dot, resume, saved_drinks, say, start_count }

with test_tabs

fn come_back_to(tab: BrowserTab, later: Saved) {
  tab.hide()
  tab.store(:tab, "evening", json.encode(later), is_heard: false)
  tab.show()
  wait(10ms)
}

test "going back doesn't give a second try at a word that the date has already said" {
  tab = meet_dot(said: ["beach"])
  come_back_to(tab, saved_drinks(["beach", "ghost", "bat"]))
  say(tab, "pancake")
  expect tab.texts(css(".complaint")) == ["PANCAKE has already been said. Think of something new."]
  expect tab.texts(css(".trail .yours")) == ["BEACH", "GHOST", "BAT"]
}

// What the page shows, apart from the first round's random ideas.
fn sight(tab: BrowserTab) -> List<Text> {
  tab.texts(css(".table-side, .menu-card h2, .trail, #bill"))
}

test "whatever was saved meanwhile, going back shows what a reload would, and loses none of it" {
  set_time_limit(5m)
  earlier = each(saved_drinks([]), saved_drinks(["beach"]), saved_drinks(["beach", "pancake"]))
  later = each(
    saved_drinks(["beach", "ghost", "bat"]),
    saved_drinks(["beach", "coconut", "croissant"]),
    saved_drinks(["beach"], is_over: true),
    Saved { ..long_evening, said: [] },
    long_evening,
  )
  reloaded = resume(later)
  tab = resume(earlier)

  // The page may have been left in the middle of the count, with a word still to be said.
  if tab.is_visible("Say it") and each(false, true) {
    start_count(tab, "yoga")
    wait(500ms)
  }

  come_back_to(tab, later)
  wait(2s)
  expect sight(tab) == sight(reloaded)
  tab.reload()
  expect sight(tab) == sight(reloaded)
}

test "a page that couldn't save doesn't go back to an older save when it's shown again" {
  tab = meet_dot(said: ["beach"])
  tab.set_storage_full(true)
  say(tab, "ghost")
  tab.hide()
  tab.show()
  wait(10ms)
  expect tab.texts(css(".trail .yours")) == ["BEACH", "GHOST"]
}

test "the evening on the page isn't lost if the tab's storage is cleared" {
  tab = meet_dot(said: ["beach"])
  tab.hide()
  tab.store(:tab, "evening", none, is_heard: false)
  tab.show()
  wait(10ms)
  expect tab.texts(css(".trail .yours")) == ["BEACH"]
}

// One dinner as it was saved at seven moments, from the choice to the bill.
fn moments_of_dinner() -> List<Saved> {
  var evening = dinner_after(three_courses[..3])
  var moments = [saved_drinks([]), Saved.of(:dot, dinner_after(three_courses[..2]))].list()
  moments.push(Saved.of(:dot, evening))
  evening.ask_waiter()
  moments.push(Saved.of(:dot, evening))
  evening.say(word("owl"))
  moments.push(Saved.of(:dot, evening))
  evening.leave()
  evening.change_guess([:cafe, :waking, :white, :cozy])
  moments.push(Saved.of(:dot, evening))
  evening.hand_in()
  moments + [Saved.of(:dot, evening, was_new_best: true)]
}

test "going back undoes no miss, waiter or guess, and counts none twice" {
  set_time_limit(5m)
  moments = moments_of_dinner()
  at = each(0..6)
  tab = resume(moments[at])
  tab.store(:local, "best", "15")
  if tab.is_visible("Say it") {
    start_count(tab, "yoga")
    wait(500ms)
  }

  come_back_to(tab, moments[at + 1])
  wait(2s)
  for _ in 0..2 {
    expect tab.texts(css(".scoreboard dd, .guessed:first-child, .grand-total .hearts, .new-best"))
        .join(" ")
      == ["9 9", "5 9 9", "5 7 9", "4 6 9", "cafe cafe cafe", "15 out of 42 A new best"][at]
    expect tab.count(css(".offered .name")) == if at == 2 { 12 } else { 0 }
    tab.reload()
  }
}

fn is_asking(tab: BrowserTab) -> Bool { tab.is_visible("Call it a night?") }

test "a question that was left open doesn't end a new date, or a later round" {
  (later, round) = each(
    (Saved { ..saved_drinks([]), partner: :chip }, "Round 1"),
    (saved_drinks(["beach", "honey"]), "Round 3"),
  )
  tab = meet_dot(said: ["beach"])
  tab.click("Call it a night")
  come_back_to(tab, later)
  wait(1s)
  expect not is_asking(tab) and tab.texts(css(".eyebrow")) == [round]
}

test "the question stays open while the player looks at another tab" {
  tab = meet_dot(said: ["beach"])
  tab.click("Call it a night")
  tab.hide()
  tab.store(:local, "best", "15")
  tab.show()
  wait(1s)
  expect is_asking(tab)
  tab.click("Get the bill")
  expect tab.count(css(".receipt")) == 1
}

// Each pair differs in just one way. In the first, that's a secret, so the screens are the same.
fn small_changes() -> List<(Saved, Saved)> {
  drinks = saved_drinks(["beach"])
  dinner = Saved.of(:dot, dinner_after(["beach"]))
  between_courses = Saved.of(:dot, dinner_after(["beach", "pancake"]))
  [
    (drinks, Saved { ..drinks, enthusiasms: [:city, :waking, :brown, :busy] }),
    (drinks, Saved { ..drinks, partner: :chip }),
    (drinks, Saved { ..drinks, said: ["ghost"] }),
    (drinks, Saved { ..drinks, is_over: true }),
    (drinks, dinner),
    (dinner, Saved { ..dinner, waiter: [false, true] }),
    (dinner, Saved { ..dinner, stage: :guessing }),
    (between_courses, Saved { ..between_courses, stage: :talking }),
  ]
}

test "nothing that was begun for one evening is done to another, however alike they are" {
  set_time_limit(5m)
  changes = small_changes()
  (earlier, later) = changes[each(0..changes.size)]
  tab = resume(earlier)
  if tab.is_visible("Say it") and each(false, true) {
    start_count(tab, "yoga")
    wait(500ms)
  } else {
    tab.click("Call it a night")
    expect is_asking(tab)
  }

  come_back_to(tab, later)
  wait(2s)
  expect not is_asking(tab)
  expect json.decode<Saved>(tab.stored(:tab, "evening") else "").replay() == later.replay()

  // The player can still be asked about the evening that's there now.
  if tab.is_visible("Call it a night") {
    tab.click("Call it a night")
    tab.click(css("dialog .primary"))
    expect not tab.is_visible("Call it a night") and not is_asking(tab)
  }
}
