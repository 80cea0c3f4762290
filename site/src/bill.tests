import test_tabs { BrowserTab, css }
import ./collection { all_words }
import ./helpers { dot_loves, longest_evening }
import ./saved { Saved }
import ./visits { long_evening, meet_dot, resume, say }

with test_tabs

fn on_receipt(tab: BrowserTab, number: Int, selector: Str) -> List<Text> {
  tab.texts(css(".receipt:nth-child({number}) > {selector}"))
}

fn items(tab: BrowserTab, number: Int) -> Text {
  on_receipt(tab, number, ".items li > *").join(" | ")
}

test "the enthusiasms and the bill stay hidden until the evening is over" {
  tab = meet_dot(said: ["beach"])
  expect tab.count(css("#bill")) == 0
  say(tab, "pancake")
  expect tab.texts(css("#bill .confession b")) == dot_loves.map(tag => Text(tag.name))
  expect tab.count(css(".receipt")) == 2
  expect on_receipt(tab, 2, ".stamp") == ["You said it too"]
}

test "the first receipt has only enthusiasms, and owns up to a tie" {
  tab = meet_dot(said: ["beach"], is_over: true)
  expect on_receipt(tab, 1, "h3") == ["☕ COFFEE"]
  expect items(tab, 1)
    == "cafe | Dot loves it | 3 | waking | Dot loves it | 3 | black | Dot loves it | 3 | "
      + "busy | Dot loves it | 3 | Total | 12"
  expect on_receipt(tab, 1, ".footnote")
    == ["NEWSPAPER also scored 12, but comes later in the alphabet."]
}

test "a receipt itemizes links by the word that they lead to, for both players' words" {
  tab = meet_dot(said: ["beach", "coconut"], is_over: true)
  expect on_receipt(tab, 2, ".occasion") == ["Round 2 · BEACH + COFFEE"]
  expect items(tab, 2)
    == [
      "gold | link to BEACH | 2",
      "lazy | best link to BEACH | 9",
      "cafe | best link to COFFEE | 12",
      "kitchen | link to COFFEE | 4",
      "waking | link to COFFEE | 4",
      "cozy | link to COFFEE | 3",
      "cafe | Dot loves it | 3",
      "waking | Dot loves it | 3",
      "Total | 40",
    ].join(" | ")

  // COCONUT and CROISSANT both score 33, and nothing but PANCAKE scores more.
  expect on_receipt(tab, 2, ".footnote") == ["Runner-up: COCONUT, with 33."]
  tab.click("Your COCONUT: 33, ranked #2")
  expect on_receipt(tab, 2, "details li > b:last-child") == ["12", "4", "3", "12", "2", "33"]
}

test "a receipt credits what the date had learned by that round, and nothing learned later" {
  tab = meet_dot(said: ["beach", "fries", "honey"], is_over: true)
  expect not items(tab, 2).contains("of your words")
  expect on_receipt(tab, 3, ".occasion") == ["Round 3 · FRIES + PANCAKE"]
  expect on_receipt(tab, 3, "h3") == ["🥐 CROISSANT"]
  expect items(tab, 3).ends_with("gold | in 2 of your words | 1 | Total | 46")
}

test "a receipt says when enthusiasms changed the date's mind" {
  tab = resume(Saved {
    partner: :otto,
    enthusiasms: [:drinking, :brown, :black, :busy],
    said: ["beach", "ghost"],
    is_over: true,
  })

  expect on_receipt(tab, 2, "h3") == ["🥥 COCONUT"]
  expect on_receipt(tab, 2, ".footnote").last()
    == "With no enthusiasms, Otto would have said PANCAKE."
}

// The lines that a receipt should have for this tally, worded as the player reads them.
fn expected_lines(tally: Tally, previous: Round?) -> List<Text> {
  (yours, theirs) = (previous?.yours.shouted() else "", previous?.theirs.shouted() else "")
  lines = tally.credits.map(credit => {
    reason: Text = match credit.reason {
      :best_link(:yours) => "best link to {yours}"
      :best_link(:theirs) => "best link to {theirs}"
      :link(:yours) => "link to {yours}"
      :link(:theirs) => "link to {theirs}"
      :enthusiasm => "Pearl loves it"
      :hunch(count) => "in {count} of your words"
    }

    "{credit.tag.name} | {reason} | {credit.points}"
  })

  lines + ["Total | {tally.score}"]
}

// What `explain` works out is proved, so this checks that all of it reaches the page.
test "every receipt of a long evening has all of its explanation, for both players" {
  set_time_limit(2m)
  saved = Saved { ..long_evening, is_over: true }
  evening = saved.replay() else panic("those words can be said")
  tab = resume(saved)
  expect tab.count(css(".receipt")) == 7 and tab.count(css(".stamp")) == 0
  for at, round in evening.rounds {
    (number, explanation) = (at + 1, explain(evening, at))
    (previous, yours) = (explanation.previous, explanation.yours)
    occasion = previous.map(last => "{last.yours.shouted()} + {last.theirs.shouted()}")
    expect on_receipt(tab, number, ".occasion")
      == ["Round {number} · {occasion else "breaking the ice"}"]
    expect on_receipt(tab, number, "h3") == ["{round.theirs.picture} {round.theirs.shouted()}"]
    expect items(tab, number) == expected_lines(explanation.theirs, previous).join(" | ")

    footnotes = on_receipt(tab, number, ".footnote")
    second = explanation.runner_up else panic("there are words left")
    expect footnotes[0]
      == if second.score == explanation.theirs.score {
        "{second.word.shouted()} also scored {second.score}, but comes later in the alphabet."
      } else {
        "Runner-up: {second.word.shouted()}, with {second.score}."
      }

    expect footnotes.get(1) == explanation.untilted.map(
      word => "With no enthusiasms, Pearl would have said {word.shouted()}."
    )

    tab.click("Your {round.yours.shouted()}: {yours.score}, ranked #{explanation.your_place}")
    expect on_receipt(tab, number, "details li > *").join(" | ")
      == expected_lines(yours, previous).join(" | ")
  }
}

test "an evening that uses up the whole menu still gets its napkin and its bill" {
  set_time_limit(2m)
  evening = longest_evening()
  tab = resume(Saved.of(:dot, evening))
  expect tab.count(css(".receipt")) == all_words.size.ceil_div(2)
  expect tab.count(css("#napkin .stop")) == all_words.size.ceil_div(2)

  // These are the longest receipts that any test sees, and none may be cut short.
  var line_count = 0
  for at, round in evening.rounds {
    line_count += evening.outlook_before(at).credits(round.theirs).size
  }

  expect tab.count(css(".receipt > .items > li:not(.total)")) == line_count
}
