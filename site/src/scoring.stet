// How the date scores a word. Every point is credited to one of the word's tags for a stated
// reason, and a score is only ever the sum of those credits, so the explanation can't drift from
// the choice.
import ./courses { Course, last_words }
import ./price_list { is_as_good, is_best_link, itemizes, link_points, links_to_both }
import ./rounds { Round }
import ./tags { Tag }
import ./words { Word }

pub const best_link_factor = 3
pub const enthusiasm_points = 3
pub const most_hunch_points = 4

pub type Side = yours | theirs

pub type Reason =
  | best_link(Side)       // The weightiest tag in common with that side, if both are reached.
  | link(Side)            // Any other tag in common with that side's last word.
  | enthusiasm            // The date loves this tag.
  | hunch(mentions: Int)  // This many of the player's words have had this tag.

pub data Credit { tag: Tag, reason: Reason, points: Int }

// All that the date may take into account. The word that the player is about to say isn't here.
// `earlier` has the whole evening's rounds, and `course` is that of the round being chosen for.
pub data Outlook { enthusiasms: List<Tag>, earlier: List<Round>, course: Course? = none }

pub fn mentions(tag: Tag, rounds: [Round]) -> Size {
  claim result == rounds.count(round => round.yours.tags.has(tag))

  rounds.count(round => round.yours.has(tag))
}

// One mention could be chance. Each one after it makes the date a little surer.
pub fn hunch_points(mention_count: Size) -> Int {
  claim 0 <= result <= most_hunch_points
  claim (result > 0) == (mention_count >= 2)

  (mention_count - 1).clamp(0, most_hunch_points)
}

spec fn is_in_order(tags: [Tag]) -> Bool {
  every later in 0..tags.size {
    every earlier in 0..later { Int(tags[earlier]) < Int(tags[later]) }
  }
}

fn shared_with(word: Word, other: Word) -> List<Tag> {
  claim every tag: Tag {
    result.has(tag) == (word.tags.has(tag) and other.tags.has(tag))
  }

  claim is_in_order(result)

  word.tags.filter(tag => other.has(tag))
}

fn links(shared: [Tag], side: Side, is_bridge: Bool) -> List<Credit> {
  proved require is_in_order(shared)
  claim result.size == shared.size
  claim every at, credit in result {
    is_best = is_bridge and every other in shared { is_as_good(credit.tag, other) }
    credit.tag == shared[at]
      and if is_best {
        credit.reason == :best_link(side) and credit.points == 3 * link_points(credit.tag)
      } else {
        credit.reason == :link(side) and credit.points == link_points(credit.tag)
      }
  }

  best = shared.max_by(tag => tag.kind.weight)
  shared.map(tag => if is_bridge and tag == best {
    Credit { tag, reason: :best_link(side), points: tag.kind.weight * best_link_factor }
  } else {
    Credit { tag, reason: :link(side), points: tag.kind.weight }
  })
}

// When a word reaches both sides, its best link to each counts extra. That favors a word
// that's between the two over one that's merely very like either of them.
fn Outlook.links(self, word: Word) -> List<Credit> {
  claim itemizes(result, word, self, reason => reason is :best_link(_) | :link(_))

  last = last_words(@course, @earlier) else return []
  (yours, theirs) = (shared_with(word, last.yours), shared_with(word, last.theirs))
  is_bridge = not yours.is_empty() and not theirs.is_empty()
  prove is_bridge == links_to_both(word, self)
  prove every tag: Tag {
    is_best_link(tag, :yours, word, self)
      == (is_bridge and every other in yours { is_as_good(tag, other) })
  }

  prove every tag: Tag {
    is_best_link(tag, :theirs, word, self)
      == (is_bridge and every other in theirs { is_as_good(tag, other) })
  }

  spec to_yours = links(yours, :yours, is_bridge)
  spec to_theirs = links(theirs, :theirs, is_bridge)

  // Taking one side at a time keeps this proof quick.
  prove itemizes(to_yours, word, self, reason => reason is :best_link(:yours) | :link(:yours))
  prove itemizes(to_theirs, word, self, reason => reason is :best_link(:theirs) | :link(:theirs))
  links(yours, :yours, is_bridge) + links(theirs, :theirs, is_bridge)
}

fn Outlook.tilts(self, word: Word) -> List<Credit> {
  claim itemizes(result, word, self, reason => reason is :enthusiasm)

  word.tags
    .filter(tag => @enthusiasms.has(tag))
    .map(tag => Credit { tag, reason: :enthusiasm, points: enthusiasm_points })
}

fn Outlook.hunch(self, tag: Tag) -> Credit {
  count = mentions(tag, @earlier)
  Credit { tag, reason: :hunch(count), points: hunch_points(count) }
}

fn Outlook.hunches(self, word: Word) -> List<Credit> {
  claim itemizes(result, word, self, reason => reason is :hunch(_))

  word.tags.map(tag => @hunch(tag)).filter(credit => credit.points > 0)
}

pub fn Outlook.credits(self, word: Word) -> List<Credit> {
  // An explanation has every line that the word has earned, once, and no other.
  claim itemizes(result, word, self, _ => true)

  @links(word) + @tilts(word) + @hunches(word)
}

pub fn Outlook.score(self, word: Word) -> Int { @credits(word).sum(credit => credit.points) }

// The tags that the date believes the player likes, with the surest first.
pub fn noticed(rounds: [Round]) -> List<Tag> {
  claim every tag in Tag.all { result.has(tag) == (mentions(tag, rounds) >= 2) }

  Tag.all
    .filter(tag => hunch_points(mentions(tag, rounds)) > 0)
    .sorted_by(tag => -mentions(tag, rounds))
}
