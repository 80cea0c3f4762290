// One date, from the first word to the last. Its fields can only be changed here, and the claims
// on the type hold the whole page to the rules of the game.
import ./choosing { choose, is_choice }
import ./rounds { Round, was_said }
import ./scoring { Outlook }
import ./tags { Tag }
import ./words { Word }

pub type Refusal = evening_is_over | not_on_the_menu | already_said

pub type Evening {
  pub readonly menu: List<Word>,
  pub readonly enthusiasms: List<Tag>,
  pub readonly rounds: List<Round>,
  // The word that the date has committed to for the coming round, or none once the evening is
  // over. It follows from the other fields, so it's only secret from code that has no Evening.
  sealed: Word?,
}
  // No word from an earlier round is said again, by either of them.
  claim every at, round in @rounds {
    not was_said(round.yours, @rounds[..at]) and not was_said(round.theirs, @rounds[..at])
  }
  // Each of the date's words had the highest score, going only by the rounds before it.
  claim every at, round in @rounds {
    is_choice(round.theirs, @menu, Outlook { enthusiasms: @enthusiasms, earlier: @rounds[..at] })
  }
  claim if @sealed is some(word) {
    is_choice(word, @menu, Outlook { enthusiasms: @enthusiasms, earlier: @rounds })
  }
  claim every round in @rounds { @menu.has(round.yours) }
  // A match is the end of the evening.
  claim every at, round in @rounds {
    if round.is_match() { at == @rounds.size - 1 and @sealed is none }
  }
  claim every method { keeps_its_word(old self, self) }

// It's still the same date, who has either done nothing, or been left, or said the sealed word.
pub spec fn keeps_its_word(was: Evening, now: Evening) -> Bool {
  is_untouched = now.rounds == was.rounds and now.sealed == was.sealed
  is_left = now.rounds == was.rounds and now.sealed is none
  has_spoken = was.sealed is some(sealed)
    and now.rounds.last() is some(last)
    and last.theirs == sealed
    and now.rounds == was.rounds + [last]

  now.menu == was.menu
    and now.enthusiasms == was.enthusiasms
    and (is_untouched or is_left or has_spoken)
}

pub fn Evening.new(take menu: List<Word>, take enthusiasms: List<Tag>) -> Evening {
  claim result.menu == menu and result.enthusiasms == enthusiasms
  claim result.rounds.is_empty() and result.is_over() == menu.is_empty()

  sealed = choose(menu, Outlook { enthusiasms, earlier: [] })
  Evening { menu, enthusiasms, rounds: [], sealed }
}

pub fn Evening.is_over(self) -> Bool { @sealed is none }

pub fn Evening.is_matched(self) -> Bool { @rounds.last() is some(last) and last.is_match() }

// There's been a match, or no word is left.
pub spec fn Evening.has_run_its_course(self) -> Bool {
  @is_matched() or every word in @menu { was_said(word, @rounds) }
}

// What the date had to go on when choosing a word for the round at this position.
pub fn Evening.outlook_before(self, at: Int) -> Outlook {
  require 0 <= at <= @rounds.size

  Outlook { enthusiasms: @enthusiasms, earlier: @rounds[..at] }
}

pub fn Evening.refusal_of(self, word: Word) -> Refusal? {
  // The player is never given a false reason.
  claim match result {
    some(:evening_is_over) => @sealed is none
    some(:not_on_the_menu) => not @menu.has(word)
    some(:already_said) => was_said(word, @rounds)
    none => @sealed is not none and @menu.has(word) and not was_said(word, @rounds)
  }

  if @is_over() { return :evening_is_over }
  if not @menu.has(word) { return :not_on_the_menu }
  if was_said(word, @rounds) { return :already_said }
  none
}

// Says the player's word and the sealed one together, and has the date seal the next.
pub fn Evening.say(edit self, word: Word) {
  claim succeeds == (not old @is_over() and @menu.has(word) and not was_said(word, old @rounds))
  claim if fails { identical(self, old self) }
  claim if succeeds { @is_over() == @has_run_its_course() }
  claim if succeeds and old @sealed is some(theirs) { @is_matched() == (word.name == theirs.name) }
  claim if succeeds and old @sealed is some(theirs) {
    @rounds == old @rounds + [Round { yours: word, theirs }]
  }

  if @refusal_of(word) is some(refusal) { fail refusal }
  round = Round { yours: word, theirs: @sealed else panic("an open evening has a sealed word") }
  @rounds.push(round)
  @sealed = if round.is_match() {
    none
  } else {
    choose(@menu, Outlook { enthusiasms: @enthusiasms, earlier: @rounds })
  }
}

// Ends the evening without a match.
pub fn Evening.leave(edit self) {
  claim @is_over() and @rounds == old @rounds

  @sealed = none
}

// This states the rule against repeats by comparing the names themselves. The code and the
// type's claim both rely on `was_said`, so a slip in that would otherwise get past them both.
pub proof fn no_name_comes_back(evening: Evening, earlier: Int, later: Int) {
  require 0 <= earlier < later < evening.rounds.size

  spec first = evening.rounds[earlier]
  spec second = evening.rounds[later]
  claim second.yours.name != first.yours.name and second.yours.name != first.theirs.name
  claim second.theirs.name != first.yours.name and second.theirs.name != first.theirs.name
}

// Two evenings that have gone the same way so far get the same word from the date, whatever the
// player says in that round or after it.
pub proof fn cannot_peek(one: Evening, other: Evening, at: Int) {
  require one.menu == other.menu and one.enthusiasms == other.enthusiasms
  require 0 <= at < min(one.rounds.size, other.rounds.size)
  require one.rounds[..at] == other.rounds[..at]

  claim one.rounds[at].theirs == other.rounds[at].theirs
}

// So if the player says the same words again, so does the date.
pub proof fn follows_from_your_words(one: Evening, other: Evening, count: Int) {
  require one.menu == other.menu and one.enthusiasms == other.enthusiasms
  require 0 <= count <= min(one.rounds.size, other.rounds.size)
  require every at in 0..count { one.rounds[at].yours == other.rounds[at].yours }

  claim one.rounds[..count] == other.rounds[..count]

  if count > 0 {
    follows_from_your_words(one, other, count - 1)
    cannot_peek(one, other, count - 1)  // The rounds before agree, so the date's next word does.
  }
}
