// The built-in words. They're read from words.txt when the page is built, so a misspelled tag
// there stops the build.
import ./words { Word, parse_word }

const source: Str = embed "words.txt"

// No name is listed twice. They're in alphabetical order, which is also how the date breaks a tie.
pub type Collection = List<Word>
  where every later in 0..it.size {
    every earlier in 0..later { it[earlier].name < it[later].name }
  }

pub const all_words: Collection = read_words(source)

fn read_words(text: Str) -> List<Word> {
  text.lines()
    .filter(line => not line.is_blank() and not line.starts_with("#"))
    .map(line => parse_word(line) else panic("words.txt has a bad line: {line}"))
    .sorted_by(word => word.name)
}

pub fn named(name: Str) -> Word? { all_words.first_where(word => word.name == name) }

pub proof fn is_found_by_name(word: Word) {
  require all_words.has(word)
  claim named(word.name) == word
}
