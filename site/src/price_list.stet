// The README's table of what a tag earns, for the claims to check `scoring` against. It shares no
// function or constant with that code, so a slip there can't change both.
import ./scoring { Credit, Outlook, Reason, Side }
import ./tags { Tag }
import ./words { Word }

pub spec fn link_points(tag: Tag) -> Int {
  match tag.kind {
    :place | :use => 4
    :mood => 3
    :color => 2
  }
}

// The last word on that side has this tag, and was said in the same course.
spec fn leads_to(tag: Tag, side: Side, outlook: Outlook) -> Bool {
  outlook.earlier.last() is some(last) and last.course == outlook.course and match side {
    :yours => last.yours.tags.has(tag)
    :theirs => last.theirs.tags.has(tag)
  }
}

pub spec fn links_to_both(word: Word, outlook: Outlook) -> Bool {
  word.tags.any(tag => leads_to(tag, :yours, outlook))
    and word.tags.any(tag => leads_to(tag, :theirs, outlook))
}

// Of two links that earn the same, the better is the one that's first in Tag's order.
pub spec fn is_as_good(tag: Tag, other: Tag) -> Bool {
  link_points(tag) > link_points(other)
    or (link_points(tag) == link_points(other) and Int(tag) <= Int(other))
}

pub spec fn is_best_link(tag: Tag, side: Side, word: Word, outlook: Outlook) -> Bool {
  links_to_both(word, outlook) and every other in word.tags {
    if leads_to(other, side, outlook) { is_as_good(tag, other) }
  }
}

// The word has the tag, the reason is a fact about the evening so far, and the points are right.
pub spec fn is_earned(credit: Credit, word: Word, outlook: Outlook) -> Bool {
  tag = credit.tag
  word.tags.has(tag) and match credit.reason {
    :best_link(side) => leads_to(tag, side, outlook)
      and is_best_link(tag, side, word, outlook)
      and credit.points == 3 * link_points(tag)
    :link(side) => leads_to(tag, side, outlook)
      and not is_best_link(tag, side, word, outlook)
      and credit.points == link_points(tag)
    :enthusiasm => outlook.enthusiasms.has(tag) and credit.points == 3
    :hunch(count) => count == outlook.earlier.count(round => round.yours.tags.has(tag))
      and count >= 2
      and credit.points == min(count - 1, 4)
  }
}

// Among the lines whose reasons are of one sort, this has each that the word has earned, once, and
// no other.
pub spec fn itemizes(
  credits: [Credit],
  word: Word,
  outlook: Outlook,
  is_of_sort: fn(Reason) -> Bool,
) -> Bool {
  has_only_earned = every credit in credits {
    is_of_sort(credit.reason) and is_earned(credit, word, outlook)
  }

  has_all_earned = every credit: Credit {
    if is_of_sort(credit.reason) and is_earned(credit, word, outlook) { credits.has(credit) }
  }

  has_no_repeats = every later in 0..credits.size {
    every earlier in 0..later { credits[earlier] != credits[later] }
  }

  has_only_earned and has_all_earned and has_no_repeats
}
