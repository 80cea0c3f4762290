// How near two words came to each other. The date's smile and the napkin are both drawn from this.
import ./rounds { Round }
import ./tags { Tag }

pub type Percent = Int where 0 <= it <= 100

pub fn shared_tags(round: Round) -> List<Tag> {
  claim every tag: Tag {
    result.has(tag) == (round.yours.tags.has(tag) and round.theirs.tags.has(tag))
  }

  round.yours.tags.filter(tag => round.theirs.has(tag))
}

// This is the share of the two words' tags that both of them have. Only a match earns 100.
pub fn closeness(round: Round) -> Percent {
  spec in_common = round.yours.tags.count(tag => round.theirs.tags.has(tag))
  spec in_all = round.yours.tags.size + round.theirs.tags.size
  claim (result == 100) == (round.yours.name == round.theirs.name)
  claim if result < 100 { (result == 0) == (in_common == 0) }
  claim if 0 < result < 100 { result == max(1, min(99, 100 * 2 * in_common / in_all)) }

  if round.is_match() { return 100 }
  shared = shared_tags(round).size
  if shared == 0 { return 0 }
  (200 * shared / (round.yours.tags.size + round.theirs.tags.size)).clamp(1, 99)
}

pub table Warmth | label: Str {
  cold           | "Worlds apart"
  cool           | "A flicker"
  warm           | "Getting warmer"
  hot            | "So close"
  same           | "The same thing"
}

pub table warmth(percent: Percent) -> Warmth {
  0       => :cold
  1..=24  => :cool
  25..=49 => :warm
  50..=99 => :hot
  else    => :same
}

// How far the smile has spread, from 0 to 1. It grows fastest at first, where most rounds fall.
pub fn smile(percent: Percent) -> F64 { F64(percent * (300 - percent)) / 20_000.0 }
