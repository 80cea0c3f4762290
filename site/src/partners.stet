// The computers that you might meet. Looks say nothing about enthusiasms, which are drawn afresh
// for each evening.
import ./tags { Kind, Tag, tags_of }

pub table Partner | title: Str | greeting: Str {
  dot             | "Dot"      | "Hi! I'm Dot. Sorry about the fan, it does that when I'm nervous."
  chip            | "Chip"     | "You must be my date. I'm Chip. I got here four hours early."
  ada             | "Ada"      | "Hello, I'm Ada. I prepared 900 topics and have forgotten them all."
  otto            | "Otto"     | "Good evening. Otto. I don't usually leave the desk."
  pearl           | "Pearl"    | "I'm Pearl! Is it warm in here, or is that my power supply?"
}

pub fn Partner.next(self) -> Partner { Partner.all[(Int(self) + 1) % Partner.all.size] }

pub fn random_partner() -> Partner { Partner.all[Random.below(Partner.all.size)] }

// A date loves one place, one use, one color and one mood.
pub fn random_enthusiasms() -> List<Tag> {
  claim result.map(tag => tag.kind) == [:place, :use, :color, :mood]

  Kind.all.map(kind => {
    choices = tags_of(kind)
    choices[Random.below(choices.size)]
  })
}

test "a date has one enthusiasm of each kind, and they vary from one evening to the next" {
  evenings = List.filled_by(20, _ => random_enthusiasms())
  for tags in evenings {
    expect tags.map(tag => tag.kind) == [:place, :use, :color, :mood]
  }

  expect evenings.any(tags => tags != evenings[0])
}

test "any tag can be an enthusiasm" {
  drawn = List.filled_by(1000, _ => random_enthusiasms())
  expect Tag.all.filter(tag => not drawn.any(tags => tags.has(tag))) == []
}
