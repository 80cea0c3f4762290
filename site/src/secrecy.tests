// Two dates who have said the same words must look just the same, whatever they're keeping quiet.
import test_tabs { BrowserTab, css, wait }
import ./helpers { dot_loves }
import ./saved { Saved }
import ./tags { Tag }
import ./visits { guess, keep_napkin, leave_dinner, meet_dot, resume, say, start_count }

// The first round's ideas are drawn at random, so both tabs have to get the same draw.
shared type SameDraw {}

SameDraw is Random {
  fn below(self, n: Int) -> Int { 0 }
  fn bytes(self, n: Int) -> List<u8> { List.filled(n, u8(0)) }
}

with test_tabs, Random = SameDraw {}

const your_words: List<Text> = ["beach", "ghost", "bat", "sandals"]

// `screen` leaves out the words in a drawing, and any element that has no words.
fn sight(tab: BrowserTab) -> Text {
  "{tab.title()}\n{tab.screen()}\n{tab.texts(css("svg text"))}\n{tab.count(css("*"))} elements"
}

// Goes through every screen that a player can reach in a round, up to the last moment of the
// count. It tries out the words in `guesses`, and then says `word`.
fn tour(tab: BrowserTab, guesses: [Str], word: Str) -> List<Text> {
  var sights = [sight(tab)].list()
  for text in guesses {
    tab.type("Your word", text)
    sights.push(sight(tab))
  }

  // Half of a sealed word is refused like half of any other.
  for text in guesses[1..] {
    tab.type("Your word", text[..2])
    tab.click("Say it")
    sights.push(sight(tab))
  }

  tab.type("Your word", "tiramisu")
  tab.press("enter")
  sights.push(sight(tab))
  for step in ["How to play", "Back to the table", "See the whole menu", "forest", "Close"] {
    tab.click(step)
    sights.push(sight(tab))
  }

  if tab.is_visible("Call it a night") {
    for step in [css(".last-words .theirs button:first-child"), "Call it a night", "Stay"] {
      tab.click(step)
      sights.push(sight(tab))
    }
  }

  start_count(tab, word)
  for _ in 0..3 {
    sights.push(sight(tab))
    wait(450ms)
  }

  sights
}

// Each rival has said just what Dot did until this round, for which it has sealed another word.
test "no screen gives away the sealed word or the enthusiasms, in any of the first four rounds" {
  set_time_limit(2m)
  rivals: List<(List<Tag>, Text, Text)> = [
    ([:seaside, :eating, :brown, :cozy], "BREAD", "COFFEE"),
    ([:kitchen, :drinking, :brown, :calm], "COCONUT", "PANCAKE"),
    ([:kitchen, :drinking, :orange, :cozy], "MILK", "NEWSPAPER"),
    ([:city, :waking, :brown, :busy], "BROOM", "CHESS"),
  ]
  at = each(0..4)
  (enthusiasms, rivals_word, dots_word) = rivals[at]
  guesses = ["c", rivals_word[..], dots_word[..]]

  dot = meet_dot(said: your_words[..at])
  dots_sights = tour(dot, guesses, your_words[at])
  rival = resume(Saved { partner: :dot, enthusiasms, said: your_words[..at] })
  for step, rivals_sight in tour(rival, guesses, your_words[at]) {
    expect rivals_sight == dots_sights[step]
  }

  expect dot.texts(css(".trail .theirs")).last() == dots_word
  expect rival.texts(css(".trail .theirs")).last() == rivals_word
}

// Goes from the choice of dinner to a guess that has been chosen, but not handed in.
fn dinner_tour(tab: BrowserTab) -> List<Text> {
  var sights = List<Text>()
  for (step, word) in [
    ("Dinner", "beach"),
    ("Ask the waiter (2 hearts)", "pancake"),
    ("On to the main", "moon"),
  ] {
    tab.click(step)
    sights.push(sight(tab))
    say(tab, word)
    sights.push(sight(tab))
  }

  tab.click("Ask the waiter (2 hearts)")
  sights.push(sight(tab))
  for text in ["candle", "dove", "skyscraper"] {
    tab.type("Your word", text)
    sights.push(sight(tab))
  }

  tab.press("escape")
  leave_dinner(tab)
  guess(tab, [:cafe, :waking, :black])
  sights.push(sight(tab))
  tab.type("mood", "busy")
  sights + [sight(tab), tab.stored(:local, "best") else "no best"]
}

// The rivals say what Dot does, and then seal DOVE and SKYSCRAPER where Dot has CANDLE.
test "no screen at dinner gives anything away until the guess is in" {
  set_time_limit(2m)
  dot = meet_dot()
  dots_sights = dinner_tour(dot)
  enthusiasms: List<Tag> =
    each([:kitchen, :messaging, :black, :lonely], [:city, :waking, :brown, :busy])
  rival = resume(Saved { partner: :dot, enthusiasms })
  for step, rivals_sight in dinner_tour(rival) { expect rivals_sight == dots_sights[step] }

  rival.click("Hand in my guess")
  expect rival.texts(css(".confession b")) == enthusiasms.map(tag => Text(tag.name))
}

// On the bill, COFFEE's note is black for Dot and brown for the rival. The file has all of the
// handwriting, and what a screen reader hears, neither of which `sight` can be relied on for.
test "a napkin that's kept before the guess is the same file, whatever the date loves" {
  dates: List<List<Tag>> = [dot_loves, [:city, :waking, :brown, :busy]]
  var files = List<Text>()
  for at, enthusiasms in dates {
    tab = resume(Saved { partner: :dot, enthusiasms }, browser: "browser{at}")
    tab.click("Dinner")
    for word in ["beach", "pancake"] { say(tab, word) }
    files.push(keep_napkin(tab).text())
  }

  expect files[0] == files[1] and files[0].contains("Said it in 2 rounds!")
}

test "the date keeps to its word, whatever the player types, starts to say or nearly does" {
  tab = meet_dot(said: ["beach"])
  start_count(tab, "pancake")
  wait(1s)
  tab.reload()
  say(tab, "coffee")
  tab.click("Call it a night")
  tab.click("Stay")
  tab.click("pancake")
  say(tab, each("ghost", "coconut", "pancake"))
  expect tab.texts(css(".trail .theirs")) == ["COFFEE", "PANCAKE"]
}
