import ./collection { all_words }
import ./partners { Partner }
import ./tags { Tag }

test "there's a stroke for every character that a napkin can have" {
  texts = all_words.map(word => word.name)
    + Tag.all.map(tag => Text(tag.name))
    + Partner.all.map(partner => Text(partner.title))
    + ["0123456789%+!.♥"]
  for letter in texts.join("").replace(" ", "").upper_ascii().chars { expect strokes(letter) != "" }
}

test "a narrow letter takes less room" {
  expect write("ill").letters.map(letter => letter.x.to_fixed(1)) == ["0.0", "4.4", "12.8"]
}
