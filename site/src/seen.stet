// What a player may know. Any code that holds an Evening can work out its sealed word, so the
// views are given this in its place.
import ./evening { Evening }
import ./partners { Partner }
import ./rounds { Round }
import ./words { Word }

// `finished` is none for as long as the evening lasts. After that it has nothing left to hide.
pub data Seen { partner: Partner, rounds: List<Round>, finished: Evening? }

pub fn Seen.of(partner: Partner, evening: Evening) -> Seen {
  claim result.partner == partner and result.rounds == evening.rounds
  claim if evening.is_over() { result.finished == evening } else { result.finished is none }
  claim result.is_over() == evening.is_over() and result.is_matched() == evening.is_matched()

  Seen { partner, rounds: evening.rounds, finished: if evening.is_over() { evening } else { none } }
}

pub fn Seen.is_over(self) -> Bool { @finished is not none }

pub fn Seen.is_matched(self) -> Bool { @finished is some(evening) and evening.is_matched() }

// Two dates who have said the same words can't be told apart while their evenings last, whatever
// their enthusiasms and sealed words. There's a claim here for each thing that `referee` tells.
pub proof fn gives_nothing_away(partner: Partner, one: Evening, other: Evening, word: Word) {
  require not one.is_over() and not other.is_over()
  require one.menu == other.menu and one.rounds == other.rounds

  claim Seen.of(partner, one) == Seen.of(partner, other)
  claim one.refusal_of(word) == other.refusal_of(word)
}
