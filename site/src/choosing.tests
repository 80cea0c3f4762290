import random
import ./collection { all_words }
import ./tags { Kind, Tag, tags_of }

fn touches(word: Word, other: Word) -> Bool { word.tags.any(tag => other.has(tag)) }

// Tries this many random openings, and counts the date's answers that link to both words.
fn count_between(openings: Int) -> Int {
  var generator = random.new(1), count = 0
  for _ in 0..openings {
    pair = generator.sample(all_words, 2)
    var enthusiasms = List<Tag>()
    for kind in Kind.all { enthusiasms.extend(generator.sample(tags_of(kind), 1)) }

    outlook = Outlook { enthusiasms, earlier: [Round { yours: pair[0], theirs: pair[1] }] }
    answer = choose(all_words, outlook) else panic("there are words left")
    if touches(answer, pair[0]) and touches(answer, pair[1]) { count += 1 }
  }

  count
}

test "after any of 300 random openings, the date's answer really is between the two words" {
  expect count_between(300) == 300
}
