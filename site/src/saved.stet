// What's kept of an evening across a reload. It's brought back by saying the player's words again,
// so nothing in storage can get around the rules.
import json { Json }
import ./collection
import ./courses { Plan }
import ./evening { Evening, Stage, follows_from_your_words }
import ./partners { Partner }
import ./tags { Tag }

pub data Saved {
  partner: Partner,
  enthusiasms: List<Tag>,
  said: List<Text> = [],
  // The date's words, which have to come out the same again. Older saves don't have them.
  heard: List<Text>? = none,
  is_over: Bool = false,
  plan: Plan = :drinks,
  // The rest only matters at dinner. `waiter` has an entry for each round, and the coming one.
  stage: Stage = :talking,
  waiter: List<Bool> = [],
  guess: List<Tag> = [],
  // The total beat the browser's best when the guess was handed in.
  was_new_best: Bool = false,
}

pub Saved is Json

fn Saved.has_waiter_in(self, at: Int) -> Bool { @waiter.get(at) == true }

spec fn is_record_of(saved: Saved, evening: Evening) -> Bool {
  saved.enthusiasms == evening.enthusiasms
    and saved.said.size == evening.rounds.size
    and (every at, round in evening.rounds { round.yours.name == saved.said[at] })
    and (if saved.heard is some(heard) { heard == evening.rounds.map(round => round.theirs.name) })
    and (not saved.is_over or evening.is_over())
    and saved.plan == evening.plan
    and (saved.plan == :drinks or saved.stage == evening.stage)
    and (every at, round in evening.rounds { round.had_waiter == saved.has_waiter_in(at) })
    and evening.has_waiter == saved.has_waiter_in(evening.rounds.size)
    and saved.guess == evening.guess
}

pub fn Saved.of(partner: Partner, evening: Evening, was_new_best: Bool = false) -> Saved {
  claim is_record_of(result, evening) and result.is_over == evening.is_over()
  claim result.partner == partner and result.heard is not none

  Saved {
    partner,
    enthusiasms: evening.enthusiasms,
    said: evening.rounds.map(round => round.yours.name),
    heard: evening.rounds.map(round => round.theirs.name),
    is_over: evening.is_over(),
    plan: evening.plan,
    stage: evening.stage,
    waiter: evening.rounds.map(round => round.had_waiter) + [evening.has_waiter],
    guess: evening.guess,
    was_new_best,
  }
}

spec fn could_resume(saved: Saved, evening: Evening) -> Bool {
  evening.menu == collection.all_words and is_record_of(saved, evening)
}

// A replay that's under way has the rounds that the evening had, and can take its next word.
proof fn keeps_step(now: Evening, was: Evening) {
  require now.menu == collection.all_words and was.menu == collection.all_words
  require now.enthusiasms == was.enthusiasms
  require now.rounds.size <= was.rounds.size
  require every at, round in now.rounds { round.yours.name == was.rounds[at].yours.name }

  claim now.rounds == was.rounds[..now.rounds.size]
  claim if was.rounds.get(now.rounds.size) is some(next)
      and now.is_over() == now.has_run_its_course() {
    collection.named(next.yours.name) == next.yours and now.refusal_of(next.yours) is none
  }

  prove every at, round in now.rounds { round.yours == was.rounds[at].yours }

  follows_from_your_words(now, was, now.rounds.size)
}

// This is none if the words can't have been said in that order, or the date would now answer
// otherwise.
pub fn Saved.replay(self) -> Evening? {
  claim if result is some(evening) { could_resume(self, evening) }

  // It's never none for a save that was made from today's collection.
  claim every was: Evening {
    if could_resume(self, was) { result is not none }
  }

  // Unless the player had left, drinks is over only if the rules ended it.
  claim if result is some(evening) and @plan == :drinks and not @is_over {
    evening.is_over() == evening.has_run_its_course()
  }

  var evening = Evening(collection.all_words, @enthusiasms, plan: @plan)
  for at, name in @said {
    invariant evening.rounds.size == at
    invariant every earlier in 0..at { evening.rounds[earlier].yours.name == @said[earlier] }

    evening.move_on()
    if @has_waiter_in(at) { evening.ask_waiter() }
    if evening.has_waiter != @has_waiter_in(at) { return none }
    prove every was: Evening {
      if could_resume(self, was) {
        collection.named(name) == was.rounds[at].yours
          and evening.refusal_of(was.rounds[at].yours) is none
      }
    } by {
      if could_resume(self, was) { keeps_step(evening, was) }
    }

    evening.say(try collection.named(name)) catch _ { return none }
  }

  prove every was: Evening {
    if could_resume(self, was) { evening.rounds == was.rounds }
  } by {
    if could_resume(self, was) { keeps_step(evening, was) }
  }

  answers = evening.rounds.map(round => round.theirs.name)
  if @heard is some(heard) and heard != answers { return none }
  @finish(evening)
}

// Takes the steps that came after the last round, and is none if they can't have been taken.
fn Saved.finish(self, take evening: Evening) -> Evening? {
  has_waiter = @has_waiter_in(evening.rounds.size)
  is_dinner = @plan == :dinner
  if @stage != :napkin { evening.move_on() }
  if has_waiter { evening.ask_waiter() }
  if @is_over or (is_dinner and @stage == :guessing) { evening.leave() }
  evening.change_guess(@guess)
  if @is_over { evening.hand_in() }

  if evening.has_waiter != has_waiter or evening.guess != @guess { return none }
  if is_dinner and (evening.stage != @stage or evening.is_over() != @is_over) { return none }
  evening
}

// A reload can't lose the evening, or get a different word out of the date, for a past round or
// for the coming one.
pub proof fn comes_back_the_same(partner: Partner, was: Evening) {
  require was.menu == collection.all_words

  claim Saved.of(partner, was).replay() == was

  if Saved.of(partner, was).replay() is some(now) { keeps_step(now, was) }
}

// The collection may have changed since an evening was saved. Whatever menu it was played from,
// the rounds that come back are the ones that the player saw.
pub proof fn never_rewrites_the_past(partner: Partner, was: Evening, now: Evening) {
  require Saved.of(partner, was).replay() == now

  claim now.rounds.size == was.rounds.size
  claim every at, round in was.rounds {
    now.rounds[at].yours.name == round.yours.name
      and now.rounds[at].theirs.name == round.theirs.name
  }
}
