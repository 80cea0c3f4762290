import ./collection { all_words }
import ./helpers { round }

fn found(text: Str) -> Text? { find_word(all_words, text)?.name }

fn suggested(text: Str) -> List<Text> { suggestions(all_words, text).map(word => word.name) }

test "every word is found by its own name" {
  for word in all_words { expect found(word.shouted()) == word.name }
}

test "spacing and plurals are forgiven" {
  expect found("  Ice-Cream ") == "ice cream"
  expect found("icecream") == "ice cream"
  expect found("peaches") == "peach"
  expect found("cherries") == "cherry"
  expect found("boot") == "boots" and found("fry") == "fries"
  expect found("monkeys") == "monkey" and found("dresses") == "dress"
  expect found("tomatoes") == "tomato" and found("pianos") == "piano"
  expect found("chilies") == "chili" and found("taxis") == "taxi"
}

// This goes by English's endings, so it also speaks up for a word that's added to the collection.
test "every word with an irregular plural is found by it" {
  endings: List<(Text, Text)> = [
    ("f", "ves"), ("fe", "ves"), ("man", "men"), ("child", "children"), ("ouse", "ice"),
    ("oose", "eese"), ("oot", "eet"), ("ooth", "eeth"), ("us", "i"), ("is", "es"),
  ]
  regular: List<Text> = ["bus", "chef", "circus", "giraffe", "house", "tennis"]
  var unknown = List<Text>()
  for word in all_words.filter(word => not regular.has(word.name)) {
    for (singular, plural) in endings {
      stem = word.name.strip_suffix(singular) else continue
      if found("{stem}{plural}") != word.name { unknown.push("{stem}{plural}") }
    }
  }

  expect unknown == []
}

test "nothing else is taken for a word" {
  expect found(each("", " ", "s", "bea", "tiramisu", "☕")) is none
}

test "the beginning of a word is never taken for another, unless it's that word's whole name" {
  var mistaken = List<Text>()
  for word in all_words {
    for size in 1..word.name.size {
      typed = word.name[..size].trim()
      if found(typed) is some(name) and name != word.name and name != typed {
        mistaken.push("{typed}: {name}")
      }
    }
  }

  expect mistaken == []
}

// A word that ends in i or o may take -s or -es, as in taxis and chilies, or pianos and tomatoes.
test "no other word is found by two plurals" {
  doubled = all_words.filter(word => {
    plurals = ["{word.name}s", "{word.name}es", "{word.name[..word.name.size - 1]}ies"]
    word.name.bytes.last() is not some('i' | 'o')
      and plurals.count(text => found(text) == word.name) > 1
  })

  expect doubled.size == 0
}

test "half a word begins the first unsaid word, or else the first that's been said" {
  rounds = [round("sun", "suitcase"), round("rainbow", "rain")]
  expect begun_word(all_words, " Su", rounds)?.name == "sunflower"
  expect begun_word(all_words, "suns", rounds)?.name == "sunset"
  expect begun_word(all_words, "ICE-S", rounds)?.name == "ice skates"
  expect begun_word(all_words, "rai", rounds)?.name == "rain"
  expect begun_word(all_words, each("", " - ", "ain", "kniv"), rounds) is none
}

test "suggestions put names before tags, and beginnings before middles" {
  expect suggested("bear") == ["bear", "polar bear", "teddy bear"]
  expect suggested("spa")[..3] == ["spaghetti", "newspaper", "alien"]
  expect suggested("") == [] and suggested("zzz") == []
}
