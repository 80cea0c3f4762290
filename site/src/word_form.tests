import test_tabs { BrowserTab, css, wait }
import ./helpers { word }
import ./visits { meet_dot, say, start_count, trail }

with test_tabs

// Unlike Enter, the button never completes a word.
fn answer_to(tab: BrowserTab, text: Str) -> Text {
  tab.type("Your word", text)
  tab.click("Say it")
  wait(1500ms)
  tab.texts(css(".complaint")).join(" ")
}

fn did_you_mean(name: Str) -> Text {
  "That isn't a whole word on tonight's menu. Did you mean {name}?"
}

test "half a word is refused with the word that it begins, and costs no round" {
  set_time_limit(2m)
  tab = meet_dot(said: ["beach"])
  expect answer_to(tab, "HON") == did_you_mean("HONEY")
  expect answer_to(tab, "SU") == did_you_mean("SUITCASE")
  expect answer_to(tab, "COFF") == "COFFEE has already been said. Think of something new."
  for text in ["ZZZ", "-", "OFFEE"] {
    expect answer_to(tab, text)
      == "That isn't on tonight's menu. Try another word, or pick one below."
  }

  say(tab, "COFF")
  expect tab.texts(css(".complaint")) == ["COFFEE has already been said. Think of something new."]
  say(tab, "HON")
  expect tab.value("Your word") == "honey" and tab.texts(css(".eyebrow")) == ["Round 2"]
  say(tab, "honey")
  expect tab.texts(css(".trail .theirs")) == ["COFFEE", "PANCAKE"]
  expect answer_to(tab, "PAN") == did_you_mean("PANDA")
}

test "an irregular plural does for its singular" {
  tab = meet_dot(said: ["beach"])
  for text in ["KNIVES", "WOLVES", "MICE", "KNIVES"] { say(tab, text) }
  expect tab.texts(css(".trail span")).join(" ")
    == "BEACH COFFEE KNIFE PANCAKE WOLF SPOON MOUSE CABIN"
  expect tab.texts(css(".complaint")) == ["KNIFE has already been said. Think of something new."]
}

test "a repeated, unknown or missing word gets a reason, and costs no round" {
  tab = meet_dot(said: ["beach"])
  for (text, complaint) in [
    ("Beaches", "BEACH has already been said. Think of something new."),
    ("coffee", "COFFEE has already been said. Think of something new."),
    ("tiramisu", "That isn't on tonight's menu. Try another word, or pick one below."),
    ("  ", "Pick a word first."),
  ] {
    say(tab, text)
    expect tab.texts(css(".complaint")) == [complaint]
    expect trail(tab) == "BEACH 0% COFFEE"
  }

  tab.type("Your word", "t")
  expect tab.count(css(".complaint")) == 0
}

test "Enter completes half a word, and then says it" {
  tab = meet_dot()
  say(tab, "bea")
  expect tab.value("Your word") == "beach" and trail(tab) == ""
  tab.press("enter")
  wait(1500ms)
  expect trail(tab) == "BEACH 0% COFFEE"
}

test "Enter doesn't spend a round on a word that the player wasn't typing" {
  (text, completed) =
    each(("bu", "burger"), ("ice s", "ice skates"), ("milks", "milkshake"), ("stares", "stares"))
  tab = meet_dot()
  say(tab, text)
  expect trail(tab) == "" and tab.value("Your word") == completed
}

test "a suggestion that has been said is shown, but Enter passes over it" {
  tab = meet_dot(said: ["beach"])
  tab.type("Your word", "bea")
  expect tab.texts(css("[role=option][aria-disabled=true]")) == ["🏖️ beach already said"]
  tab.press("enter")
  expect tab.value("Your word") == "bear"
}

test "pressing Enter again during the count plays one round, and nobody can leave mid-word" {
  tab = meet_dot(said: ["beach"])
  start_count(tab, "coconut")
  wait(500ms)
  tab.press("enter")
  expect tab.is_disabled("Call it a night")
  wait(5s)
  expect trail(tab) == "BEACH 0% COFFEE COCONUT 28% PANCAKE"
}

test "a tag isn't a word, but it suggests eight that have it, and Enter takes the first" {
  tab = meet_dot(said: ["beach"])
  tab.type("Your word", "OCEAN")
  expect tab.texts(css("[role=option]"))
    == ["anchor", "compass", "crab", "dolphin", "fish", "island", "lobster", "mermaid"].map(
      name => "{word(name).picture} {name}"
    )
  expect answer_to(tab, "OCEAN")
    == "That isn't on tonight's menu. Try another word, or pick one below."
  say(tab, "OCEAN")
  expect tab.value("Your word") == "anchor" and tab.texts(css(".eyebrow")) == ["Round 2"]
}
