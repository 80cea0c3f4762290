import ./tags { Kind, Tag }

test "every word has a place, a use, a color and a mood" {
  lacking = all_words.filter(word => not Kind.all.all(kind => word.tags.any(t => t.kind == kind)))
  expect lacking.map(word => word.name) == []
}

test "no name is listed twice, and the list is alphabetical" {
  for i in 1..all_words.size { expect all_words[i - 1].name < all_words[i].name }
}

// The date could never prefer the second of two such words.
test "no two words have just the same tags" {
  for i, word in all_words {
    expect all_words[..i].first_where(other => other.tags == word.tags) == none
  }
}

test "every tag leads to at least eight words" {
  expect Tag.all.filter(tag => all_words.count(word => word.has(tag)) < 8) == []
}

test "names are short and plain, so that they're easy to type and fit on a napkin" {
  for word in all_words {
    expect word.name.size <= 12 and word.name.bytes.all(c => c is 'a'..='z' | ' ')
  }
}
