import test_tabs { BrowserTab, css }
import ./saved { Saved }
import ./visits { meet_dot, resume, say }

with test_tabs

fn on_receipt(tab: BrowserTab, number: Int, selector: Str) -> List<Text> {
  tab.texts(css(".receipt:nth-child({number}) > {selector}"))
}

fn items(tab: BrowserTab, number: Int) -> Text {
  on_receipt(tab, number, ".items li > *").join(" | ")
}

test "the enthusiasms and the bill stay hidden until the evening is over" {
  tab = meet_dot(said: ["beach"])
  expect tab.count(css("#bill")) == 0
  say(tab, "pancake")
  expect tab.texts(css("#bill .confession b")) == ["cafe", "waking", "black", "busy"]
  expect tab.count(css(".receipt")) == 2
  expect on_receipt(tab, 2, ".stamp") == ["You said it too"]
}

test "the first receipt has only enthusiasms, and owns up to a tie" {
  tab = meet_dot(said: ["beach"], is_over: true)
  expect on_receipt(tab, 1, "h3") == ["☕ COFFEE"]
  expect items(tab, 1)
    == "cafe | Dot loves it | 3 | waking | Dot loves it | 3 | black | Dot loves it | 3 | "
      + "busy | Dot loves it | 3 | Total | 12"
  expect on_receipt(tab, 1, ".note")
    == ["NEWSPAPER also scored 12, but comes later in the alphabet."]
}

test "a receipt itemizes links by the word that they lead to, for both players' words" {
  tab = meet_dot(said: ["beach", "coconut"], is_over: true)
  expect on_receipt(tab, 2, ".occasion") == ["Round 2 · BEACH + COFFEE"]
  expect items(tab, 2)
    == [
      "gold | link to BEACH | 2",
      "lazy | best link to BEACH | 9",
      "cafe | best link to COFFEE | 12",
      "kitchen | link to COFFEE | 4",
      "waking | link to COFFEE | 4",
      "cozy | link to COFFEE | 3",
      "cafe | Dot loves it | 3",
      "waking | Dot loves it | 3",
      "Total | 40",
    ].join(" | ")

  // COCONUT and CROISSANT both score 33, and nothing but PANCAKE scores more.
  expect on_receipt(tab, 2, ".note") == ["Runner-up: COCONUT, with 33."]
  tab.click("Your COCONUT: 33, ranked #2")
  expect on_receipt(tab, 2, "details li > b:last-child") == ["12", "4", "3", "12", "2", "33"]
}

test "a receipt credits what the date had learned by that round, and nothing learned later" {
  tab = meet_dot(said: ["beach", "fries", "honey"], is_over: true)
  expect not items(tab, 2).contains("of your words")
  expect on_receipt(tab, 3, ".occasion") == ["Round 3 · FRIES + PANCAKE"]
  expect on_receipt(tab, 3, "h3") == ["🥐 CROISSANT"]
  expect items(tab, 3).ends_with("gold | in 2 of your words | 1 | Total | 46")
}

test "a receipt says when enthusiasms changed the date's mind" {
  tab = resume(Saved {
    partner: :otto,
    enthusiasms: [:drinking, :brown, :black, :busy],
    said: ["beach", "ghost"],
    is_over: true,
  })

  expect on_receipt(tab, 2, "h3") == ["🥥 COCONUT"]
  expect on_receipt(tab, 2, ".note").last() == "With no enthusiasms, Otto would have said PANCAKE."
}
