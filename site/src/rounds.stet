import ./courses { Course }
import ./words { Word }

// The two words that were said at the same moment. "Yours" is always the player's.
pub data Round {
  yours: Word,
  theirs: Word,
  // Drinks has no courses.
  course: Course? = none,
  // The player paid for this round's ideas.
  had_waiter: Bool = false,
}

pub fn Round.is_match(self) -> Bool { @yours.name == @theirs.name }

pub fn Round.includes(self, word: Word) -> Bool {
  @yours.name == word.name or @theirs.name == word.name
}

// Many claims are worded with this, so it has one of its own.
pub fn was_said(word: Word, rounds: [Round]) -> Bool {
  claim result
    == (rounds.map(round => round.yours.name) + rounds.map(round => round.theirs.name)).has(
      word.name
    )

  rounds.any(round => round.includes(word))
}
