// One date, from the first word to the last. Its fields can only be changed here, and the claims
// on the type hold the whole page to the rules of the game.
import ./choosing { choose, is_choice }
import ./courses { Course, Plan, coming_course, ends_course, ends_talk, ideas_have_a_price }
import ./guessing { still_to_guess }
import ./rounds { Round, was_said }
import ./scoring { Outlook }
import ./tags { Tag }
import ./words { Word }

pub type Refusal = evening_is_over | not_talking | not_on_the_menu | already_said

// Drinks goes straight from talking to over. Dinner stops for a napkin after each course, and then
// for the guess.
pub type Stage = talking | napkin | guessing | over

pub type Evening {
  pub readonly menu: List<Word>,
  pub readonly enthusiasms: List<Tag>,
  pub readonly plan: Plan,
  pub readonly stage: Stage,
  pub readonly rounds: List<Round>,
  // The waiter has been asked in the coming round.
  pub readonly has_waiter: Bool = false,
  pub readonly guess: List<Tag> = [],
  // The word that the date has committed to for the coming round, or none if they aren't talking.
  // It follows from the other fields, so it's only secret from code that has no Evening.
  sealed: Word?,
}
  // No word from an earlier round is said again, by either of them.
  claim every at, round in @rounds {
    not was_said(round.yours, @rounds[..at]) and not was_said(round.theirs, @rounds[..at])
  }
  // Each of the date's words had the highest score, going only by the rounds before it.
  claim every at, round in @rounds {
    is_choice(round.theirs, @menu, outlook_after(@rounds[..at], @enthusiasms, @plan))
  }
  claim if @sealed is some(word) {
    is_choice(word, @menu, outlook_after(@rounds, @enthusiasms, @plan))
  }
  claim (@sealed is not none) == (@stage == :talking)
  claim every round in @rounds { @menu.has(round.yours) }
  // Each round is in the course that was due, and none comes after the end.
  claim every at, round in @rounds {
    round.course == coming_course(@plan, @rounds[..at]) and not ends_talk(@rounds[..at])
  }
  claim if @stage == :talking { not ends_talk(@rounds) }
  claim if @stage == :napkin { ends_course(@rounds) }
  claim if @plan == :drinks { @stage is :talking | :over }
  // At drinks, a match is the end of the evening.
  claim every at, round in @rounds {
    if @plan == :drinks and round.is_match() { at == @rounds.size - 1 and @stage == :over }
  }
  // Nobody pays for ideas that are free.
  claim if @has_waiter { @stage == :talking and ideas_have_a_price(@plan, @rounds) }
  claim every at, round in @rounds {
    if round.had_waiter { ideas_have_a_price(@plan, @rounds[..at]) }
  }
  // There's a guess only after dinner's last word, and dinner isn't over without a whole one.
  claim @guess.is_empty() or (@plan == :dinner and @stage is :guessing | :over)
  claim if @plan == :dinner and @stage == :over { still_to_guess(@guess) is none }
  claim every method {
    keeps_its_word(old self, self) and takes_nothing_back(old self, self)
  }

// It's still the same date, who has either done nothing, or been left, or said the sealed word, or
// sealed one to open the next course. The plan is fixed once there's been a round.
pub spec fn keeps_its_word(was: Evening, now: Evening) -> Bool {
  is_untouched = now.rounds == was.rounds and now.sealed == was.sealed
  is_left = now.rounds == was.rounds and now.stage is :guessing | :over
  has_moved_on = now.rounds == was.rounds and was.stage == :napkin
  has_spoken = was.sealed is some(sealed)
    and now.rounds.last() is some(last)
    and last.theirs == sealed
    and now.rounds == was.rounds + [last]

  now.menu == was.menu
    and now.enthusiasms == was.enthusiasms
    and (now.plan == was.plan or now.rounds.is_empty())
    and (is_untouched or is_left or has_moved_on or has_spoken)
}

// A waiter who has been asked is charged to that round, if it's ever played. Nothing at all
// changes once the evening is over, so a guess that's been handed in stands.
pub spec fn takes_nothing_back(was: Evening, now: Evening) -> Bool {
  if was.stage == :over { return now == was }
  if now.rounds.get(was.rounds.size) is some(played) {
    played.had_waiter == was.has_waiter and not now.has_waiter
  } else {
    now.has_waiter or not was.has_waiter or now.stage == :guessing
  }
}

// What the date has to go on when choosing a word for the round after these.
fn outlook_after(rounds: [Round], enthusiasms: [Tag], plan: Plan) -> Outlook {
  // The claims on Evening are worded with this, so it has one of its own.
  claim result.enthusiasms == enthusiasms and result.earlier == rounds
  claim result.course == coming_course(plan, rounds)

  Outlook { enthusiasms, earlier: rounds, course: coming_course(plan, rounds) }
}

// Where an evening goes when no more words will be said.
fn after_talk(plan: Plan) -> Stage {
  if plan == :dinner { :guessing } else { :over }
}

pub fn Evening.new(
  take menu: List<Word>,
  take enthusiasms: List<Tag>,
  plan: Plan = :drinks,
) -> Evening {
  claim result.menu == menu and result.enthusiasms == enthusiasms and result.plan == plan
  claim result.rounds.is_empty() and not result.has_waiter and result.guess.is_empty()
  claim result.stage == if menu.is_empty() { after_talk(plan) } else { Stage.talking }

  sealed = choose(menu, outlook_after([], enthusiasms, plan))
  stage = if sealed is none { after_talk(plan) } else { Stage.talking }
  Evening { menu, enthusiasms, plan, stage, rounds: [], sealed }
}

pub fn Evening.is_talking(self) -> Bool { @stage == :talking }

pub fn Evening.is_over(self) -> Bool { @stage == :over }

pub fn Evening.is_matched(self) -> Bool { @rounds.last() is some(last) and last.is_match() }

// There's been a match at drinks, or dessert has ended, or no word is left.
pub spec fn Evening.has_run_its_course(self) -> Bool {
  ends_talk(@rounds) or every word in @menu { was_said(word, @rounds) }
}

// What the date had to go on when choosing a word for the round at this position.
pub fn Evening.outlook_before(self, at: Int) -> Outlook {
  require 0 <= at <= @rounds.size

  outlook_after(@rounds[..at], @enthusiasms, @plan)
}

// This does nothing once a word has been said.
pub fn Evening.switch_to(edit self, plan: Plan) {
  claim @plan == if @is_talking() and @rounds.is_empty() { plan } else { old @plan }
  claim identical(self, Evening { ..old self, plan: @plan })

  if @is_talking() and @rounds.is_empty() { @plan = plan }
}

pub fn Evening.refusal_of(self, word: Word) -> Refusal? {
  // The player is never given a false reason.
  claim match result {
    some(:evening_is_over) => @stage == :over
    some(:not_talking) => @stage is :napkin | :guessing
    some(:not_on_the_menu) => not @menu.has(word)
    some(:already_said) => was_said(word, @rounds)
    none => @stage == :talking and @menu.has(word) and not was_said(word, @rounds)
  }

  if @is_over() { return :evening_is_over }
  if not @is_talking() { return :not_talking }
  if not @menu.has(word) { return :not_on_the_menu }
  if was_said(word, @rounds) { return :already_said }
  none
}

// Says the player's word and the sealed one together, and has the date seal the next.
pub fn Evening.say(edit self, word: Word) {
  claim succeeds == (old @is_talking() and @menu.has(word) and not was_said(word, old @rounds))
  claim if fails { identical(self, old self) }
  claim if succeeds and ends_course(@rounds) { @stage == :napkin }
  claim if succeeds and not ends_course(@rounds) {
    @stage == if @has_run_its_course() { after_talk(@plan) } else { Stage.talking }
  }

  claim if succeeds and old @sealed is some(theirs) { @is_matched() == (word.name == theirs.name) }
  claim if succeeds and old @sealed is some(theirs) {
    course = coming_course(@plan, old @rounds)
    @rounds == old @rounds + [Round { yours: word, theirs, course, had_waiter: old @has_waiter }]
  }

  if @refusal_of(word) is some(refusal) { fail refusal }
  theirs = @sealed else panic("a date who's talking has a sealed word")
  course = coming_course(@plan, @rounds)
  @rounds.push(Round { yours: word, theirs, course, had_waiter: @has_waiter })
  @has_waiter = false
  (@stage, @sealed) = if ends_course(@rounds) {
    (:napkin, none)
  } else {
    talk_on(@menu, outlook_after(@rounds, @enthusiasms, @plan), @plan)
  }
}

// This does nothing if the ideas are free, or have been paid for already.
pub fn Evening.ask_waiter(edit self) {
  claim @has_waiter == (@is_talking() and ideas_have_a_price(@plan, @rounds))
  claim identical(self, Evening { ..old self, has_waiter: @has_waiter })

  if @is_talking() and ideas_have_a_price(@plan, @rounds) { @has_waiter = true }
}

// Goes from a course's napkin to the next course, or to the guess. Otherwise it does nothing.
pub fn Evening.move_on(edit self) {
  claim identical(self, Evening { ..old self, stage: @stage, sealed: @sealed })
  claim if old @stage == :napkin {
    @stage == if @has_run_its_course() { Stage.guessing } else { Stage.talking }
  } else {
    identical(self, old self)
  }

  if @stage != :napkin { return }
  (@stage, @sealed) = talk_on(@menu, outlook_after(@rounds, @enthusiasms, @plan), @plan)
}

// The date seals a word for another round, if there's to be one.
fn talk_on(menu: [Word], outlook: Outlook, plan: Plan) -> (Stage, Word?) {
  sealed = if ends_talk(outlook.earlier) { none } else { choose(menu, outlook) }
  (if sealed is none { after_talk(plan) } else { :talking }, sealed)
}

// Ends the talk early. That's the end of drinks, and at dinner it leads to the guess.
pub fn Evening.leave(edit self) {
  claim @rounds == old @rounds and @plan == old @plan and @guess == old @guess
  claim not @has_waiter
  claim @stage == if @plan == :drinks or old @is_over() { Stage.over } else { Stage.guessing }

  if @is_over() { return }
  @stage = after_talk(@plan)
  @sealed = none
  @has_waiter = false
}

// This does nothing until it's time to guess, or once the guess is in.
pub fn Evening.change_guess(edit self, take guess: List<Tag>) {
  claim @guess == if @stage == :guessing { guess } else { old @guess }
  claim identical(self, Evening { ..old self, guess: @guess })

  if @stage == :guessing { @guess = guess }
}

// Ends dinner, if all four have been guessed. Otherwise it does nothing.
pub fn Evening.hand_in(edit self) {
  spec is_taken = old @stage == :guessing and still_to_guess(old @guess) is none
  claim @stage == if is_taken { Stage.over } else { old @stage }
  claim identical(self, Evening { ..old self, stage: @stage })

  if @stage == :guessing and still_to_guess(@guess) is none { @stage = :over }
}

// This states the rule against repeats by comparing the names themselves. The code and the
// type's claim both rely on `was_said`, so a slip in that would otherwise get past them both.
pub proof fn no_name_comes_back(evening: Evening, earlier: Int, later: Int) {
  require 0 <= earlier < later < evening.rounds.size

  spec first = evening.rounds[earlier]
  spec second = evening.rounds[later]
  claim second.yours.name != first.yours.name and second.yours.name != first.theirs.name
  claim second.theirs.name != first.yours.name and second.theirs.name != first.theirs.name
}

// The course has gone on until its first match or its sixth miss, unless it's the one being played
// or is still to come. This counts for itself, and doesn't ask `ends_course`.
pub spec fn has_had_its_turn(course: Course, played: [Round]) -> Bool {
  matches = played.count(round => round.course == course and round.is_match())
  misses = played.count(round => round.course == course and not round.is_match())
  coming = coming_course(:dinner, played) else return false
  is_done = Int(course) < Int(coming) or ends_talk(played)

  matches <= 1
    and matches + misses <= 6
    and is_done == (matches == 1 or misses == 6)
    and (Int(course) <= Int(coming) or matches + misses == 0)
}

pub proof fn serves_in_order(evening: Evening, count: Int) {
  require evening.plan == :dinner and 0 <= count <= evening.rounds.size

  claim has_had_its_turn(:starter, evening.rounds[..count])
  claim has_had_its_turn(:main, evening.rounds[..count])
  claim has_had_its_turn(:dessert, evening.rounds[..count])

  if count > 0 { serves_in_order(evening, count - 1) }
}

// Two evenings that have gone the same way so far get the same word from the date, whatever the
// player says in that round or after it.
pub proof fn cannot_peek(one: Evening, other: Evening, at: Int) {
  require one.menu == other.menu and one.enthusiasms == other.enthusiasms and one.plan == other.plan
  require 0 <= at < min(one.rounds.size, other.rounds.size)
  require one.rounds[..at] == other.rounds[..at]

  claim one.rounds[at].theirs == other.rounds[at].theirs
}

// So if the player says the same words again, so does the date.
pub proof fn follows_from_your_words(one: Evening, other: Evening, count: Int) {
  require one.menu == other.menu and one.enthusiasms == other.enthusiasms and one.plan == other.plan
  require 0 <= count <= min(one.rounds.size, other.rounds.size)
  require every at in 0..count {
    one.rounds[at].yours == other.rounds[at].yours
      and one.rounds[at].had_waiter == other.rounds[at].had_waiter
  }

  claim one.rounds[..count] == other.rounds[..count]

  if count > 0 {
    follows_from_your_words(one, other, count - 1)
    cannot_peek(one, other, count - 1)  // The rounds before agree, so the date's next word does.
  }
}
