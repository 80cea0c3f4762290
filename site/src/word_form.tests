import test_tabs { BrowserTab, css, wait }
import ./visits { meet_dot, say }

with test_tabs

// Unlike Enter, the button never completes a word.
fn answer_to(tab: BrowserTab, text: Str) -> Text {
  tab.type("Your word", text)
  tab.click("Say it")
  wait(1500ms)
  tab.texts(css(".complaint")).join(" ")
}

fn did_you_mean(name: Str) -> Text {
  "That isn't a whole word on tonight's menu. Did you mean {name}?"
}

test "half a word is refused with the word that it begins, and costs no round" {
  set_time_limit(2m)
  tab = meet_dot(said: ["beach"])
  expect answer_to(tab, "HON") == did_you_mean("HONEY")
  expect answer_to(tab, "SU") == did_you_mean("SUITCASE")
  expect answer_to(tab, "COFF") == "COFFEE has already been said. Think of something new."
  for text in ["ZZZ", "-", "OFFEE"] {
    expect answer_to(tab, text)
      == "That isn't on tonight's menu. Try another word, or pick one below."
  }

  say(tab, "COFF")
  expect tab.texts(css(".complaint")) == ["COFFEE has already been said. Think of something new."]
  say(tab, "HON")
  expect tab.value("Your word") == "honey" and tab.texts(css(".eyebrow")) == ["Round 2"]
  say(tab, "honey")
  expect tab.texts(css(".trail .theirs")) == ["COFFEE", "PANCAKE"]
  expect answer_to(tab, "PAN") == did_you_mean("PANDA")
}

test "an irregular plural does for its singular" {
  tab = meet_dot(said: ["beach"])
  for text in ["KNIVES", "WOLVES", "MICE", "KNIVES"] { say(tab, text) }
  expect tab.texts(css(".trail span")).join(" ")
    == "BEACH COFFEE KNIFE PANCAKE WOLF SPOON MOUSE CABIN"
  expect tab.texts(css(".complaint")) == ["KNIFE has already been said. Think of something new."]
}
