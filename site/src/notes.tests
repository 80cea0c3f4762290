import ./helpers { dinner_after, drinks_after, slow_starter, three_courses }

fn notes(evening: Evening) -> List<Text> {
  evening.rounds.map(round => match note_on(round, evening) {
    some(note) => "{note.tag.name}{if note.is_loved { " ♥" } else { "" }}"
    none => "none"
  })
}

// COFFEE's four tags earn 3 each, and black is neither first nor last on its receipt.
test "a tie goes to the tag that's first in the alphabet, and a matched word has a note too" {
  expect notes(drinks_after(["beach", "pancake"])) == ["black ♥", "cafe ♥"]
}

// For CROISSANT, eating earns 16 and cafe 15. For SUNRISE, sky and seaside both earn 12.
test "only a loved tag that earned the most gets a heart" {
  expect notes(drinks_after(slow_starter))
    == ["black ♥", "cafe ♥", "eating", "eating", "seaside", "waking ♥"]
}

// For SNAKE, spooky's 9, 3 and 4 beat desert's 12.
test "all of a tag's lines are added up, whatever they're for" {
  expect notes(drinks_after(["newspaper", "ghost", "bat", "spider", "shark", "cave", "clown"]))
    == ["black ♥", "cafe ♥", "cafe ♥", "castle", "flying", "hunting", "spooky"]
}

test "at dinner, a note counts what was learned in earlier courses, but no links to them" {
  all = notes(dinner_after(three_courses))
  expect all[..2] == ["black ♥", "cafe ♥"]
  expect all[2..5] == ["black ♥", "cafe ♥", "cafe ♥"]
  expect all[5..] == ["cafe ♥", "home", "petting", "petting", "petting", "farm"]
}

test "a word that earned nothing has no note" {
  expect notes(drinks_after(["beach"], enthusiasms: [])) == ["none"]
}
