// How near two words came to each other. The date's smile and the napkin are both drawn from this.
import ./rounds { Round }
import ./tags { Tag }

pub type Percent = Int where 0 <= it <= 100

pub fn shared_tags(round: Round) -> List<Tag> {
  round.yours.tags.filter(tag => round.theirs.has(tag))
}

// This is the share of the two words' tags that both of them have. Only a match earns 100.
pub fn closeness(round: Round) -> Percent {
  claim (result == 100) == round.is_match()
  claim if not round.is_match() {
    (result == 0) == every tag in round.yours.tags { not round.theirs.has(tag) }
  }

  if round.is_match() { return 100 }
  shared = shared_tags(round).size
  if shared == 0 { return 0 }
  (200 * shared / (round.yours.tags.size + round.theirs.tags.size)).clamp(1, 99)
}

pub table Warmth | label: Str {
  cold           | "Worlds apart"
  cool           | "A flicker"
  warm           | "Getting warmer"
  hot            | "So close"
  same           | "The same thing"
}

pub table warmth(percent: Percent) -> Warmth {
  0       => :cold
  1..=24  => :cool
  25..=49 => :warm
  50..=99 => :hot
  else    => :same
}

// How far the smile has spread, from 0 to 1. It grows fastest at first, where most rounds fall.
pub fn smile(percent: Percent) -> F64 { F64(percent * (300 - percent)) / 20_000.0 }
