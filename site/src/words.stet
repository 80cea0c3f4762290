import ./tags { Tag }

// These are in Tag's order, so none is listed twice and earns double.
pub type Tags = List<Tag>
  where every later in 0..it.size {
    every earlier in 0..later { Int(it[earlier]) < Int(it[later]) }
  }

// Two words are the same word if they have the same name.
pub data Word { key name: Text, picture: Text, tags: Tags }

pub fn Word.has(self, tag: Tag) -> Bool { @tags.has(tag) }

pub fn Word.shouted(self) -> Text { @name.upper_ascii() }

// Reads a line such as "☕ coffee: cafe drinking brown cozy". The tags come out in Tag's order.
pub fn parse_word(line: Str) -> Word? {
  (picture, some(rest)) = line.cut(' ') else return none
  (name, some(tag_names)) = rest.cut(':') else return none
  var listed = List<Tag>()
  for tag_name in tag_names.words() { listed.push(try Tag.from_name(tag_name)) }

  Word { name, picture, tags: Tag.all.filter(tag => listed.has(tag)) }
}

expect parse_word("🍦 ice cream: pink seaside pink")
  == Word { name: "ice cream", picture: "🍦", tags: [:seaside, :pink] }

expect parse_word("🍦 ice cream: pnik") is none
expect parse_word("🍦 ice cream") is none
