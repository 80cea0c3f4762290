// Steps that the page tests share.
import json
import test_tabs { BrowserTab, open_tab, wait }
import ./helpers { dinner_after, dot_loves }
import ./saved { Saved }
import ./tags { Tag }

pub fn resume(saved: Saved) -> BrowserTab {
  tab = open_tab("/")
  tab.store(:tab, "evening", json.encode(saved))
  tab.reload()
  tab
}

pub fn saved_drinks(take said: List<Text>, is_over: Bool = false) -> Saved {
  Saved { partner: :dot, enthusiasms: dot_loves, said, is_over }
}

// Drinks with Dot, just after the last of these words.
pub fn meet_dot(take said: List<Text> = [], is_over: Bool = false) -> BrowserTab {
  resume(saved_drinks(said, is_over: is_over))
}

// Dinner with Dot, just after the last of these words.
pub fn dine(said: [Text], waiter_at: List<Int> = []) -> BrowserTab {
  resume(Saved.of(:dot, dinner_after(said, waiter_at: waiter_at)))
}

pub fn say(tab: BrowserTab, text: Str) {
  tab.type("Your word", text)
  tab.press_in("Your word", "enter")
  wait(1500ms)
}

// Pearl's player ties with her in the first round, and then keeps to spooky words, so that she has
// a lot to learn. It's long enough to show up a view that's only right for the first few rounds.
pub const long_evening = Saved {
  partner: :pearl,
  enthusiasms: dot_loves,
  said: ["newspaper", "ghost", "bat", "spider", "shark", "cave", "clown"],
}

// Chooses a tag for each of these, and hands them in.
pub fn guess(tab: BrowserTab, tags: [Tag]) {
  for tag in tags { tab.type(tag.kind.name, tag.name) }

  tab.click("Hand in my guess")
}

pub fn leave_dinner(tab: BrowserTab) {
  tab.click("Call it a night")
  tab.click("Go to the guess")
}
