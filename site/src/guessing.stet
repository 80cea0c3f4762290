// The guess at the end of dinner. It's a list of tags, in which only the first of each kind counts.
import ./tags { Kind, Tag }

pub fn of_kind(tags: [Tag], kind: Kind) -> Tag? {
  claim if result is some(tag) {
    tags.has(tag) and tag.kind == kind
  } else {
    every tag in tags { tag.kind != kind }
  }

  tags.first_where(tag => tag.kind == kind)
}

// The guess with this tag in place of any other of its kind.
pub fn with_pick(guess: [Tag], pick: Tag) -> List<Tag> {
  claim of_kind(result, pick.kind) == pick
  claim every tag: Tag {
    result.has(tag) == (tag == pick or (guess.has(tag) and tag.kind != pick.kind))
  }

  [pick] + guess.filter(tag => tag.kind != pick.kind)
}

// The first kind that hasn't been chosen yet.
pub fn still_to_guess(guess: [Tag]) -> Kind? {
  claim (result is none) == every kind: Kind { guess.any(tag => tag.kind == kind) }
  claim if result is some(kind) { of_kind(guess, kind) is none }

  Kind.all.first_where(kind => of_kind(guess, kind) is none)
}

pub fn is_right(kind: Kind, guess: [Tag], enthusiasms: [Tag]) -> Bool {
  of_kind(guess, kind) is some(tag) and enthusiasms.has(tag)
}

pub fn count_right(guess: [Tag], enthusiasms: [Tag]) -> Size {
  claim result <= 4
  claim result == [Kind.place, Kind.use, Kind.color, Kind.mood].count(
    kind => of_kind(guess, kind) is some(tag) and enthusiasms.has(tag)
  )

  Kind.all.count(kind => is_right(kind, guess, enthusiasms))
}
