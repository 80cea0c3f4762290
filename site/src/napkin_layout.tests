// Where the notes land, as a real browser draws them.
import test_tabs { BoundingBox, BrowserTab, css }
import ./helpers { dot_loves, longest_evening }
import ./rounds { Round }
import ./saved { Saved }
import ./sketch { napkin_width, start, stop_for }
import ./tags { Tag }
import ./visits { resume }

with test_tabs

// This is on the smallest phone, with the napkin at rest.
fn look_at(saved: Saved) -> BrowserTab {
  tab = resume(saved)
  tab.set_reduced_motion(true)
  tab.resize(320, 640)
  tab
}

// The boxes are in the napkin's own units.
fn boxes(tab: BrowserTab, selector: Str) -> List<BoundingBox> {
  paper = tab.bounding_box(css("#napkin"))
  scale = F64(napkin_width) / paper.width
  tab.bounding_boxes(css(selector)).map(box => BoundingBox {
    x: (box.x - paper.x) * scale,
    y: (box.y - paper.y) * scale,
    width: box.width * scale,
    height: box.height * scale,
  })
}

// Small boxes along both trails' curves, wide enough for the line and its retracing.
fn trail_boxes(rounds: [Round]) -> List<BoundingBox> {
  var found = List<BoundingBox>(), from = start
  for at in 0..rounds.size {
    to = stop_for(rounds, at)
    for step in 0..=50 {
      t = F64(step) / 50.0
      y = F64(from.y) + F64(to.y - from.y) * (1.5 * t * (1.0 - t) + t * t * t)
      for (from_x, to_x) in [(from.yours, to.yours), (from.theirs, to.theirs)] {
        x = F64(from_x) + F64(to_x - from_x) * t * t * (3.0 - 2.0 * t)
        found.push(BoundingBox { x: x - 2.0, y: y - 2.0, width: 6.0, height: 4.0 })
      }
    }

    from = to
  }

  found
}

fn expect_clear_notes(tab: BrowserTab, rounds: [Round]) {
  paper = boxes(tab, "#napkin")[0]
  ink = boxes(tab, "#napkin g[aria-label], #napkin g:has(> text)") + trail_boxes(rounds)
  for note in boxes(tab, ".note") {
    // The quilted border takes 17 from each side.
    expect note.x > 17.0 and note.x + note.width < paper.width - 17.0
    expect note.y > 17.0 and note.y + note.height < paper.height - 17.0
    expect ink.count(other => note.overlaps(other)) == 1  // That one is the note itself.
  }
}

// The second round drifts furthest to the right, so a miss of 0% there has the least room.
test "a note stays small, on the paper and in the clear, in the tightest spots" {
  set_time_limit(2m)
  spots: List<(List<Tag>, List<Text>, Text, Text)> = [
    (dot_loves, ["lipstick", "beach"], "alarm clock", "waking ♥"),
    // These have the longest word, missed and matched, and the longest tag.
    (
      [:fairground, :building, :pink, :curious],
      ["storm", "alarm clock"],
      "ferris wheel",
      "fairground ♥",
    ),
    (
      [:fairground, :building, :pink, :curious],
      ["storm", "ferris wheel"],
      "ferris wheel",
      "fairground ♥",
    ),
    ([:tropics, :storytelling, :brown, :romantic], ["castle", "apple"], "knight", "storytelling ♥"),
    // No two words are closer than TOOTHBRUSH and SHOWER, so the trail swings out under that note.
    ([:home, :art, :blue, :busy], ["toothbrush", "beach", "cat", "dog", "cow"], "shower", "blue ♥"),
  ]
  (enthusiasms, said, word, note) = spots[each(0..5)]
  saved = Saved { partner: :dot, enthusiasms, said, is_over: true }
  tab = look_at(saved)
  expect_clear_notes(tab, saved.replay()?.rounds else panic("those words can be said"))

  written = "#napkin [aria-label='{word}']"
  words_letter = boxes(tab, "{written} > path")[0]
  notes_letter = boxes(tab, "{written} + .note > [aria-label='{note}'] > path")[0]
  expect notes_letter.height < 0.9 * words_letter.height
}

test "every note is in the clear in an evening that uses up the whole menu" {
  set_time_limit(2m)
  evening = longest_evening()
  expect_clear_notes(look_at(Saved.of(:dot, evening)), evening.rounds)
}
