// Finding words from what the player types.
import unicode
import ./words { Word }

const most_suggestions = 8

// Case, spaces and hyphens don't matter, so "Ice-Cream" and "icecream" are both "ice cream".
fn letters(text: Str) -> Text {
  unicode.lower(unicode.trim(text)).replace(" ", "").replace("-", "")
}

fn is_plural_of(plural: Str, singular: Str) -> Bool {
  plural == "{singular}s"
    or plural == "{singular}es"
    or (singular.strip_suffix("y") is some(stem) and plural == "{stem}ies")
}

// The word that the text names, in the singular or the plural.
pub fn find_word(menu: [Word], text: Str) -> Word? {
  typed = letters(text)
  if menu.first_where(word => letters(word.name) == typed) is some(word) { return word }
  menu.first_where(word => {
    name = letters(word.name)
    is_plural_of(typed, name) or is_plural_of(name, typed)
  })
}

// Lower is a better fit, and none is no fit at all.
fn fit(word: Word, typed: Str) -> Int? {
  name = letters(word.name)
  if name == typed or is_plural_of(typed, name) { return 0 }
  if name.starts_with(typed) { return 1 }
  if name.contains(typed) { return 2 }
  if word.tags.any(tag => tag.name.starts_with(typed)) { return 3 }
  none
}

// The words whose names fit the text, and then those that have a tag which does.
pub fn suggestions(menu: [Word], text: Str) -> List<Word> {
  typed = letters(text)
  if typed.is_empty() { return [] }
  var fitting = menu.filter(word => fit(word, typed) is not none)
  fitting.sort_by(word => fit(word, typed) else 0)
  fitting.truncate(most_suggestions)
  fitting
}
