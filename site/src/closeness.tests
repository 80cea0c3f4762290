import ./collection { all_words }
import ./helpers { round }

test "closeness is the share of tags that the two words have in common" {
  expect closeness(round("beach", "coffee")) == 0

  // BEACH has 8 tags and COCONUT has 7, and 6 of those 15 are shared.
  expect shared_tags(round("beach", "coconut")) == [:seaside, :tropics, :lazy]
  expect closeness(round("beach", "coconut")) == 40
  expect closeness(round("beach", "beach")) == 100
}

test "it doesn't matter who said which word" (one: u16, another: u16) {
  (a, b) = (all_words[Int(one) % all_words.size], all_words[Int(another) % all_words.size])
  expect closeness(Round { yours: a, theirs: b }) == closeness(Round { yours: b, theirs: a })
}

expect [0, 1, 24, 25, 49, 50, 99, 100].map(n => warmth(n).name).join(" ")
  == "cold cool cool warm warm hot hot same"

test "a closer round always gets a bigger smile" {
  expect smile(0) == 0.0 and smile(100) == 1.0
  for percent in 0..100 { expect smile(percent) < smile(percent + 1) }
}
