// Steps that the page tests share.
import json
import test_tabs { BrowserTab, TestFile, css, open_tab, wait }
import ./helpers { dinner_after, dot_loves }
import ./saved { Saved }
import ./tags { Tag }

// Opens a tab with this text as its save. Tabs in the same browser share their best total and their
// downloads.
pub fn load(text: Str, browser: Str = "tab") -> BrowserTab {
  tab = open_tab("/", browser: browser)
  tab.store(:tab, "evening", text)
  tab.reload()
  tab
}

pub fn resume(saved: Saved, browser: Str = "tab") -> BrowserTab {
  load(json.encode(saved), browser: browser)
}

pub fn saved_drinks(take said: List<Text>, is_over: Bool = false) -> Saved {
  Saved { partner: :dot, enthusiasms: dot_loves, said, is_over }
}

// Drinks with Dot, just after the last of these words.
pub fn meet_dot(take said: List<Text> = [], is_over: Bool = false) -> BrowserTab {
  resume(saved_drinks(said, is_over: is_over))
}

// Dinner with Dot, just after the last of these words.
pub fn dine(said: [Text], waiter_at: List<Int> = []) -> BrowserTab {
  resume(Saved.of(:dot, dinner_after(said, waiter_at: waiter_at)))
}

// Types the text and presses Enter, without waiting for the word to be said.
pub fn start_count(tab: BrowserTab, text: Str) {
  tab.type("Your word", text)
  tab.press("enter")
}

pub fn say(tab: BrowserTab, text: Str) {
  start_count(tab, text)
  wait(1500ms)
}

pub fn trail(tab: BrowserTab) -> Text { tab.texts(css(".trail li > *")).join(" ") }

pub fn chosen_plan(tab: BrowserTab) -> List<Text> { tab.texts(css(".plans [aria-pressed=true]")) }

pub fn score(tab: BrowserTab) -> Text { tab.texts(css(".scoreboard dt, .scoreboard dd")).join(" ") }

pub fn offered(tab: BrowserTab) -> List<Text> { tab.texts(css(".offered .name")) }

// Pearl's player ties with her in the first round, and then keeps to spooky words, so that she has
// a lot to learn. It's long enough to show up a view that's only right for the first few rounds.
pub const long_evening = Saved {
  partner: :pearl,
  enthusiasms: dot_loves,
  said: ["newspaper", "ghost", "bat", "spider", "shark", "cave", "clown"],
}

// Chooses a tag for each of these, and hands them in.
pub fn guess(tab: BrowserTab, tags: [Tag]) {
  for tag in tags { tab.type(tag.kind.name, tag.name) }

  tab.click("Hand in my guess")
}

pub fn leave_drinks(tab: BrowserTab) {
  tab.click("Call it a night")
  tab.click("Get the bill")
}

pub fn leave_dinner(tab: BrowserTab) {
  tab.click("Call it a night")
  tab.click("Go to the guess")
}

// Dinner's bill has one of these buttons for each course, so a test has to say which.
pub fn keep_napkin(tab: BrowserTab, button: Str = "Keep the napkin") -> TestFile {
  tab.click(button)
  [file] = tab.downloads() else panic("there should be one download")
  file
}

pub fn expect_in_view(tab: BrowserTab, targets: [Str], height: Int) {
  wait(1s)
  for target in targets {
    for box in tab.bounding_boxes(target) {
      expect 0.0 <= box.y and box.y + box.height <= F64(height)
    }
  }
}
