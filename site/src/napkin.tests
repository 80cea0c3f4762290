import test_tabs { BrowserTab, css }
import ./choosing { choose }
import ./saved { Saved }
import ./visits { long_evening, meet_dot, resume, say }

with test_tabs

const your_line = css(`.pen-line[stroke="#1f4f9e"]`)
const their_line = css(`.pen-line[stroke="#b0234a"]`)

fn pen_of(tab: BrowserTab, text: Str) -> Text? {
  tab.attribute(css("#napkin g[aria-label='{text}']"), "stroke")
}

fn is_written(tab: BrowserTab, text: Str, x: Int, y: Int) -> Bool {
  tab.count(css("#napkin [aria-label='{text}'][transform^='translate({x} {y})']")) == 1
}

// The rounds were 0%, 28% and 100% alike, so the trails are 248, 192 and 0 apart.
test "a match ends with a sketch of both trails" {
  tab = meet_dot(said: ["beach", "coconut"])
  expect tab.count(css("#napkin")) == 0
  say(tab, "croissant")
  expect tab.attribute(your_line, "d")
    == "M130 82C130 135 144 135 144 188C144 241 198 241 198 294C198 347 274 347 274 400"
  expect tab.attribute(their_line, "d")
    == "M430 82C430 135 392 135 392 188C392 241 390 241 390 294C390 347 274 347 274 400"
  for text in ["You", "beach", "coconut"] { expect pen_of(tab, text) == blue_pen }
  for text in ["Dot", "coffee", "pancake", "croissant"] { expect pen_of(tab, text) == red_pen }
  for text in ["0%", "28%", "eating", "Said it in 3 rounds!"] { expect pen_of(tab, text) == pencil }
}

test "leaving early gets a napkin too, whose trails don't meet" {
  tab = meet_dot(said: ["beach"])
  tab.click("Call it a night")
  tab.click("Get the bill")
  expect tab.attribute(your_line, "d") == "M130 82C130 242 144 242 144 402"
  expect tab.attribute(their_line, "d") == "M430 82C430 242 392 242 392 402"
  expect pen_of(tab, "To be continued...") == pencil
}

test "the napkin can be kept as a picture" {
  tab = meet_dot(said: ["coffee"])
  tab.click("Keep the napkin")
  [file] = tab.downloads() else panic("there should be one download")
  expect file.name == "napkin.svg"
  expect file.text().contains(`xmlns="http://www.w3.org/2000/svg"`)
  expect file.text().contains("Said it in 1 round!")
}

test "each word and its picture are beside the trail of whoever said it" {
  tab = meet_dot(said: ["beach"], is_over: true)
  expect tab.texts(css("#napkin [transform='translate(144 402)'] text")) == ["🏖️"]
  expect tab.texts(css("#napkin [transform='translate(392 402)'] text")) == ["☕"]
  expect tab.count(css("#napkin [aria-label=beach][transform^='translate(118 402)']")) == 1
  expect tab.count(css("#napkin [aria-label=coffee][transform^='translate(420 402)']")) == 1
}

test "a long evening's napkin has every round in its place, and a heart where the trails meet" {
  var evening = long_evening.replay() else panic("those words can be said")
  last = choose(evening.menu, evening.outlook_before(7)) else panic("there are words left")
  evening.say(last)
  tab = resume(Saved.of(:pearl, evening))
  expect pen_of(tab, "Pearl") == red_pen and pen_of(tab, "Said it in 8 rounds!") == pencil

  for at, round in evening.rounds[..7] {
    stop = stop_for(evening.rounds, at)
    for (word, x, name_x, line) in [
      (round.yours, stop.yours, stop.yours - 26, your_line),
      (round.theirs, stop.theirs, stop.theirs + 28, their_line),
    ] {
      expect tab.attribute(line, "d")?.contains(" {x} {stop.y}C") == true
      expect tab.texts(css("#napkin [transform='translate({x} {stop.y})'] text")) == [word.picture]
      expect is_written(tab, word.name, name_x, stop.y)
    }

    expect is_written(tab, "{closeness(round)}%", stop.middle(), stop.y - 11)
  }

  meeting = stop_for(evening.rounds, 7)
  expect tab.texts(css("#napkin [transform='translate({meeting.yours} {meeting.y + 14})'] text"))
    == [last.picture]
  expect is_written(tab, last.name, meeting.yours, meeting.y + 76)
  for line in [your_line, their_line] {
    expect tab.attribute(line, "d")?.ends_with(" {meeting.yours} {meeting.y}") == true
  }

  pairs = evening.rounds.map(round => "{round.yours.name} and {round.theirs.name}")
  expect tab.name_of(css("#napkin")) == "A napkin sketch of both trails: {pairs.join(", then ")}"
}
