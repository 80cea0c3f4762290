import ./collection { all_words }

fn found(text: Str) -> Text? { find_word(all_words, text)?.name }

fn suggested(text: Str) -> List<Text> { suggestions(all_words, text).map(word => word.name) }

test "every word is found by its own name" {
  for word in all_words { expect found(word.shouted()) == word.name }
}

test "spacing and plurals are forgiven" {
  expect found("  Ice-Cream ") == "ice cream"
  expect found("icecream") == "ice cream"
  expect found("peaches") == "peach"
  expect found("cherries") == "cherry"
  expect found("boot") == "boots"
}

test "nothing else is taken for a word" {
  expect found(each("", " ", "s", "bea", "tiramisu", "☕")) is none
}

test "suggestions put names before tags, and beginnings before middles" {
  expect suggested("bear") == ["bear", "polar bear", "teddy bear"]
  expect suggested("spa")[..3] == ["spaghetti", "newspaper", "alien"]
  expect suggested("") == [] and suggested("zzz") == []
}
