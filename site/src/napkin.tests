import test_tabs { BrowserTab, css }
import ./choosing { choose }
import ./helpers { fourteen_misses, slow_starter, three_courses }
import ./saved { Saved }
import ./visits {
  dine, guess, keep_napkin, leave_dinner, leave_drinks, long_evening, meet_dot, resume, say,
}

with test_tabs

const your_line = css(`.pen-line[stroke="#1f4f9e"]`)
const their_line = css(`.pen-line[stroke="#b0234a"]`)

// This passes over the notes, since one may name the same tag as the pencil does.
fn pen_of(tab: BrowserTab, text: Str) -> Text? {
  tab.attribute(css("#napkin g[aria-label='{text}']:not(.note > *)"), "stroke")
}

fn is_written(tab: BrowserTab, text: Str, x: Int, y: Int) -> Bool {
  tab.count(css("#napkin [aria-label='{text}'][transform^='translate({x} {y})']")) == 1
}

// The rounds were 0%, 28% and 100% alike, so the trails are 248, 192 and 0 apart.
test "a match ends with a sketch of both trails" {
  tab = meet_dot(said: ["beach", "coconut"])
  expect tab.count(css("#napkin")) == 0
  say(tab, "croissant")
  expect tab.attribute(your_line, "d")
    == "M130 82C130 135 144 135 144 188C144 241 198 241 198 294C198 347 274 347 274 400"
  expect tab.attribute(their_line, "d")
    == "M430 82C430 135 392 135 392 188C392 241 390 241 390 294C390 347 274 347 274 400"
  for text in ["You", "beach", "coconut"] { expect pen_of(tab, text) == blue_pen }
  for text in ["Dot", "coffee", "pancake", "croissant"] { expect pen_of(tab, text) == red_pen }
  for text in ["0%", "28%", "eating", "Said it in 3 rounds!"] { expect pen_of(tab, text) == pencil }
  expect notes_on(tab, "napkin") == ["black ♥", "cafe ♥", "eating"]
}

test "leaving early gets a napkin too, whose trails don't meet" {
  tab = meet_dot(said: ["beach"])
  leave_drinks(tab)
  expect tab.attribute(your_line, "d") == "M130 82C130 242 144 242 144 402"
  expect tab.attribute(their_line, "d") == "M430 82C430 242 392 242 392 402"
  expect pen_of(tab, "To be continued...") == pencil
}

test "the napkin can be kept as a picture" {
  tab = meet_dot(said: ["coffee"])
  file = keep_napkin(tab)
  expect file.name == "napkin.svg"
  expect file.text().contains(`xmlns="http://www.w3.org/2000/svg"`)
  expect file.text().contains("Said it in 1 round!")
}

test "each word and its picture are beside the trail of whoever said it" {
  tab = meet_dot(said: ["beach"], is_over: true)
  expect tab.texts(css("#napkin [transform='translate(144 402)'] text")) == ["🏖️"]
  expect tab.texts(css("#napkin [transform='translate(392 402)'] text")) == ["☕"]
  expect tab.count(css("#napkin [aria-label=beach][transform^='translate(118 402)']")) == 1
  expect tab.count(css("#napkin [aria-label=coffee][transform^='translate(420 402)']")) == 1
}

test "a long evening's napkin has every round in its place, and a heart where the trails meet" {
  var evening = long_evening.replay() else panic("those words can be said")
  last = choose(evening.menu, evening.outlook_before(7)) else panic("there are words left")
  evening.say(last)
  tab = resume(Saved.of(:pearl, evening))
  expect pen_of(tab, "Pearl") == red_pen and pen_of(tab, "Said it in 8 rounds!") == pencil

  for at, round in evening.rounds[..7] {
    stop = stop_for(evening.rounds, at)
    for (word, x, name_x, line) in [
      (round.yours, stop.yours, stop.yours - 26, your_line),
      (round.theirs, stop.theirs, stop.theirs + 28, their_line),
    ] {
      expect tab.attribute(line, "d")?.contains(" {x} {stop.y}C") == true
      expect tab.texts(css("#napkin [transform='translate({x} {stop.y})'] text")) == [word.picture]
      expect is_written(tab, word.name, name_x, stop.y)
    }

    expect is_written(tab, "{closeness(round)}%", stop.middle(), stop.y - 11)
  }

  meeting = stop_for(evening.rounds, 7)
  expect tab.texts(css("#napkin [transform='translate({meeting.yours} {meeting.y + 14})'] text"))
    == [last.picture]
  expect is_written(tab, last.name, meeting.yours, meeting.y + 76)
  for line in [your_line, their_line] {
    expect tab.attribute(line, "d")?.ends_with(" {meeting.yours} {meeting.y}") == true
  }

  expect tab.name_of(css("#napkin"))
    == "A napkin sketch of both trails: "
      + [
        "newspaper and coffee (note: black, which Pearl loves)",
        "ghost and pancake (note: cafe, which Pearl loves)",
        "bat and chess (note: cafe, which Pearl loves)",
        "spider and broom (note: castle, which Pearl doesn't love)",
        "shark and bee (note: flying, which Pearl doesn't love)",
        "cave and scorpion (note: hunting, which Pearl doesn't love)",
        "clown and snake (note: spooky, which Pearl doesn't love)",
        "{last.name} and {last.name} (note: spooky, which Pearl doesn't love)",
      ].join(", then ")
}

// Each round's note as it's written in the date's pen, or "none".
fn notes_on(tab: BrowserTab, id: Str) -> List<Text> {
  List.filled_by(tab.count(css("#{id} .stop")), at => {
    note = css("#{id} :nth-child({at + 1} of .stop) .note > [stroke='{red_pen}']")
    if tab.count(note) == 0 { "none" } else { tab.attribute(note, "aria-label") else "" }
  })
}

fn notes_in(file: Str) -> List<Text> {
  file.split_text(`class="note`).list()[1..].map(rest => {
    label = rest.cut_text(`aria-label="`).1 else panic("a note has a label")
    Text(label.cut('"').0)
  })
}

test "the date's words have notes and yours don't, and a screen reader hears each after its word" {
  tab = meet_dot(said: ["beach"])
  say(tab, "pancake")
  expect notes_on(tab, "napkin") == ["black ♥", "cafe ♥"] and tab.count(css(".note")) == 2
  expect tab.name_of(css("#napkin"))
    == "A napkin sketch of both trails: beach and coffee (note: black, which Dot loves), "
      + "then pancake and pancake (note: cafe, which Dot loves)"
}

test "a word that earned nothing has no note to see or hear" {
  tab = resume(Saved { partner: :dot, enthusiasms: [], said: ["beach"], is_over: true })
  expect notes_on(tab, "napkin") == ["none"]
  expect tab.name_of(css("#napkin")) == "A napkin sketch of both trails: beach and airplane"
}

test "after a reload, the napkin that's kept has the notes that were seen, and needs no other file" {
  tab = meet_dot(said: slow_starter[..5])
  say(tab, "bell")
  seen = notes_on(tab, "napkin")
  expect seen == ["black ♥", "cafe ♥", "eating", "eating", "seaside", "waking ♥"]
  tab.reload()
  file = keep_napkin(tab)
  text = file.text()
  expect notes_in(text) == seen
  expect text.split_text(write("♥").letters[0].strokes).list().size == 1 + 3
  for reference in ["href", "url(", "var(", "@import"] { expect not text.contains(reference) }
}

test "each napkin on dinner's bill has its own course's notes, and so does the one that's kept" {
  tab = dine(three_courses)
  tab.click("On to the guess")
  guess(tab, [:cafe, :waking, :white, :cozy])
  expect notes_on(tab, "napkin-starter") == ["black ♥", "cafe ♥"]
  expect notes_on(tab, "napkin-main") == ["black ♥", "cafe ♥", "cafe ♥"]
  expect notes_on(tab, "napkin-dessert")
    == ["cafe ♥", "home", "petting", "petting", "petting", "farm"]
  expect tab.texts(css(".grand-total .hearts")) == ["23 out of 42"]
  file = keep_napkin(tab, button: css(".course-dessert button"))
  expect notes_in(file.text()) == notes_on(tab, "napkin-dessert")
}

test "a course's napkin has no notes to see, hear or keep until the guess is in" {
  tab = dine(["beach", "pancake"])
  expect notes_on(tab, "napkin-starter") == ["none", "none"]
  expect tab.name_of(css("#napkin-starter"))
    == "A napkin sketch of both trails: beach and coffee, then pancake and pancake"
  file = keep_napkin(tab)
  expect notes_in(file.text()) == []
  leave_dinner(tab)
  guess(tab, [:sky, :art, :red, :lazy])
  expect notes_on(tab, "napkin-starter") == ["black ♥", "cafe ♥"]
}

test "a long napkin that was left has a note for every round" {
  tab = meet_dot(said: fourteen_misses)
  leave_drinks(tab)
  written = notes_on(tab, "napkin")
  expect written.count(note => note != "none") == 14 and written.last() == "mountains"
}

fn is_above(tab: BrowserTab, upper: Str, lower: Str) -> Bool {
  box = tab.bounding_box(upper)
  box.y + box.height <= tab.bounding_box(lower).y
}

test "at dinner, a napkin's buttons are above it only where one of them leads onward" {
  set_time_limit(2m)
  tab = dine(["beach", "pancake"])
  tab.set_reduced_motion(true)
  for button in ["On to the main", "Keep the napkin"] {
    expect is_above(tab, button, css("#napkin-starter"))
  }

  leave_dinner(tab)
  guess(tab, [:sky, :art, :red, :lazy])
  expect is_above(tab, css("#napkin-starter"), "Keep the napkin")
  expect is_above(tab, css(".dinner-bill"), "Another date")
}
