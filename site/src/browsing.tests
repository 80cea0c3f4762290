import ./collection { all_words }
import ./helpers { dinner_after, round }

fn names(words: [Word]) -> Text { words.map(word => word.name).join(", ") }

test "the ideas are the twelve best bridges, in alphabetical order" {
  expect names(ideas(all_words, [round("beach", "coffee")]))
    == "beer, cocktail, coconut, croissant, ice cream, juice, oasis, otter, pajamas, pancake, parasol, sunrise"
}

test "a word has to have every chosen tag, and not to have been said" {
  expect names(tagged(all_words, [], [:seaside, :drinking])) == "cocktail, coconut"
  expect names(tagged(all_words, [round("beach", "coconut")], [:seaside, :drinking])) == "cocktail"
  expect tagged(all_words, [round("beach", "coconut")], []).size == all_words.size - 2
}

test "the waiter's ideas go by this course's last words, and all that's been said at dinner" {
  expect names(ideas(all_words, dinner_after(["beach", "pancake", "moon"]).rounds, course: :main))
    == "airplane, candle, cloud, comet, computer, dove, lightning, poem, rain, satellite, skyscraper, sunrise"
}
