// Finding words from what the player types.
import unicode
import ./collection { Collection }
import ./rounds { Round, was_said }
import ./words { Word }

const most_suggestions = 8

const irregular_plurals: List<(Text, Text)> = [
  ("cacti", "cactus"), ("knives", "knife"), ("mice", "mouse"), ("oases", "oasis"),
  ("octopi", "octopus"), ("scarves", "scarf"), ("snowmen", "snowman"), ("wolves", "wolf"),
]

// Case, spaces and hyphens don't matter, so "Ice-Cream" and "icecream" are both "ice cream".
fn letters(text: Str) -> Text {
  unicode.lower(unicode.trim(text)).replace(" ", "").replace("-", "")
}

pub fn begins(text: Str, word: Word) -> Bool {
  typed = letters(text)
  not typed.is_empty() and letters(word.name).starts_with(typed)
}

// A word that ends in i or o may take either ending.
fn is_plural_of(plural: Str, singular: Str) -> Bool {
  if irregular_plurals.any(((many, one)) => many == plural and one == singular) { return true }
  if ["s", "x", "z", "ch", "sh"].any(ending => singular.ends_with(ending)) {
    return plural == "{singular}es"
  }

  if singular.strip_suffix("y") is some(stem)
      and stem.bytes.last() is not some('a' | 'e' | 'i' | 'o' | 'u') {
    return plural == "{stem}ies"
  }

  plural == "{singular}s" or (singular.bytes.last() is some('i' | 'o') and plural == "{singular}es")
}

// The word that the text names, in the singular or the plural.
pub fn find_word(menu: [Word], text: Str) -> Word? {
  typed = letters(text)
  if menu.first_where(word => letters(word.name) == typed) is some(word) { return word }
  word = try menu.first_where(word => {
    name = letters(word.name)
    is_plural_of(typed, name) or is_plural_of(name, typed)
  })

  // "Suns" is more likely to be half of "sunset" than the plural of "sun".
  is_unfinished = menu.any(other => other != word and begins(text, other))
  if is_unfinished { none } else { word }
}

// Of the words that the text begins, the first unsaid one in the alphabet. If they've all been
// said, it's the first of them all.
pub fn begun_word(menu: Collection, text: Str, rounds: [Round]) -> Word? {
  claim (result is none) == not menu.any(word => begins(text, word))
  claim if result is some(word) { menu.has(word) and begins(text, word) }
  claim every other in menu {
    if result is some(word) and begins(text, other) {
      if was_said(word, rounds) {
        was_said(other, rounds) and word.name <= other.name
      } else {
        was_said(other, rounds) or word.name <= other.name
      }
    }
  }

  menu.first_where(word => begins(text, word) and not was_said(word, rounds))
    else menu.first_where(word => begins(text, word))
}

// Lower is a better fit, and none is no fit at all. `named` is the word that the text names.
fn fit(word: Word, typed: Str, named: Word?) -> Int? {
  name = letters(word.name)
  if word == named { return 0 }
  if name.starts_with(typed) { return 1 }
  if name.contains(typed) { return 2 }
  if word.tags.any(tag => tag.name.starts_with(typed)) { return 3 }
  none
}

// The words whose names fit the text, and then those that have a tag which does.
pub fn suggestions(menu: [Word], text: Str) -> List<Word> {
  typed = letters(text)
  if typed.is_empty() { return [] }
  named = find_word(menu, text)
  var fitting = menu.filter(word => fit(word, typed, named) is not none)
  fitting.sort_by(word => fit(word, typed, named) else 0)
  fitting.truncate(most_suggestions)
  fitting
}
