import test_tabs { BrowserTab, css }
import ./visits { meet_dot, say }

with test_tabs

const your_line = css(`.pen-line[stroke="#1f4f9e"]`)
const their_line = css(`.pen-line[stroke="#b0234a"]`)

fn pen_of(tab: BrowserTab, text: Str) -> Text? {
  tab.attribute(css("#napkin g[aria-label='{text}']"), "stroke")
}

// The rounds were 0%, 28% and 100% alike, so the trails are 248, 192 and 0 apart.
test "a match ends with a sketch of both trails" {
  tab = meet_dot(said: ["beach", "coconut"])
  expect tab.count(css("#napkin")) == 0
  say(tab, "croissant")
  expect tab.attribute(your_line, "d")
    == "M130 82C130 135 144 135 144 188C144 241 198 241 198 294C198 347 274 347 274 400"
  expect tab.attribute(their_line, "d")
    == "M430 82C430 135 392 135 392 188C392 241 390 241 390 294C390 347 274 347 274 400"
  for text in ["You", "beach", "coconut"] { expect pen_of(tab, text) == blue_pen }
  for text in ["Dot", "coffee", "pancake", "croissant"] { expect pen_of(tab, text) == red_pen }
  for text in ["0%", "28%", "eating", "Said it in 3 rounds!"] { expect pen_of(tab, text) == pencil }
}

test "leaving early gets a napkin too, whose trails don't meet" {
  tab = meet_dot(said: ["beach"])
  tab.click("Call it a night")
  tab.click("Get the bill")
  expect tab.attribute(your_line, "d") == "M130 82C130 242 144 242 144 402"
  expect tab.attribute(their_line, "d") == "M430 82C430 242 392 242 392 402"
  expect pen_of(tab, "To be continued...") == pencil
}

test "the napkin can be kept as a picture" {
  tab = meet_dot(said: ["coffee"])
  tab.click("Keep the napkin")
  [file] = tab.downloads() else panic("there should be one download")
  expect file.name == "napkin.svg"
  expect file.text().contains(`xmlns="http://www.w3.org/2000/svg"`)
  expect file.text().contains("Said it in 1 round!")
}

test "each word and its picture are beside the trail of whoever said it" {
  tab = meet_dot(said: ["beach"], is_over: true)
  expect tab.texts(css("#napkin [transform='translate(144 402)'] text")) == ["🏖️"]
  expect tab.texts(css("#napkin [transform='translate(392 402)'] text")) == ["☕"]
  expect tab.count(css("#napkin [aria-label=beach][transform^='translate(118 402)']")) == 1
  expect tab.count(css("#napkin [aria-label=coffee][transform^='translate(420 402)']")) == 1
}
