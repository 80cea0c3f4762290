import ./words { Word }

// The two words that were said at the same moment. "Yours" is always the player's.
pub data Round { yours: Word, theirs: Word }

pub fn Round.is_match(self) -> Bool { @yours.name == @theirs.name }

pub fn Round.includes(self, word: Word) -> Bool {
  @yours.name == word.name or @theirs.name == word.name
}

pub fn was_said(word: Word, rounds: [Round]) -> Bool { rounds.any(round => round.includes(word)) }
