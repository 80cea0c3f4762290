// The Back button can bring back a page that the browser had put to sleep, while a second copy
// played on in the same tab. The sleeper isn't told of what was saved meanwhile.
import json
import test_tabs { BrowserTab, css, wait }
import ./saved { Saved }
import ./visits { meet_dot, say }

with test_tabs

fn come_back_to(tab: BrowserTab, later: Saved) {
  tab.hide()
  tab.store(:tab, "evening", json.encode(later), is_heard: false)
  tab.show()
  wait(10ms)
}

fn dot_after(take said: List<Text>) -> Saved {
  Saved { partner: :dot, enthusiasms: [:cafe, :waking, :black, :busy], said }
}

test "going back doesn't give a second try at a word that the date has already said" {
  tab = meet_dot(said: ["beach"])
  come_back_to(tab, dot_after(["beach", "ghost", "bat"]))
  say(tab, "pancake")
  expect tab.texts(css(".complaint")) == ["PANCAKE has already been said. Think of something new."]
  expect tab.texts(css(".trail .yours")) == ["BEACH", "GHOST", "BAT"]
}
