// What's kept of an evening across a reload. It's brought back by saying the player's words again,
// so nothing in storage can get around the rules.
import json { Json }
import ./collection
import ./courses { Plan, ends_course, ideas_have_a_price }
import ./evening { Evening, Stage, follows_from_your_words }
import ./partners { Partner }
import ./rounds { was_said }
import ./tags { Tag }

part saved_spec

pub data Saved {
  partner: Partner,
  enthusiasms: List<Tag>,
  said: List<Text> = [],
  // The date's words, which have to come out the same again. Older saves don't have them.
  heard: List<Text>? = none,
  // Saves from before there was dinner have no `stage`, so this is here for them, and drinks still
  // goes by it. `stage_reached` makes one answer of the two.
  is_over: Bool = false,
  plan: Plan = :drinks,
  stage: Stage = :talking,
  // The rest only matters at dinner. `waiter` has an entry for each round, and the coming one.
  waiter: List<Bool> = [],
  guess: List<Tag> = [],
  // The total beat the browser's best when the guess was handed in.
  was_new_best: Bool = false,
}

pub Saved is Json

pub fn Saved.of(partner: Partner, evening: Evening, was_new_best: Bool = false) -> Saved {
  claim is_record_of(result, evening) and result.is_over == evening.is_over()
  claim result.partner == partner and result.heard is not none

  Saved {
    partner,
    enthusiasms: evening.enthusiasms,
    said: evening.rounds.map(round => round.yours.name),
    heard: evening.rounds.map(round => round.theirs.name),
    is_over: evening.is_over(),
    plan: evening.plan,
    stage: evening.stage,
    waiter: evening.rounds.map(round => round.had_waiter) + [evening.has_waiter],
    guess: evening.guess,
    was_new_best,
  }
}

// This is none if the words can't have been said in that order, or the date would now answer
// otherwise.
pub fn Saved.replay(self) -> Evening? {
  claim if result is some(evening) { could_resume(self, evening) }

  // It's never none for a save that was made from today's collection.
  claim every was: Evening {
    if could_resume(self, was) { result is not none }
  }

  // A save leaves nothing open, so no other evening could have come back from it.
  claim every was: Evening {
    if result is some(evening) and could_resume(self, was) { evening == was }
  }

  var evening = Evening(collection.all_words, @enthusiasms, plan: @plan)
  for at, name in @said {
    invariant evening.rounds.size == at and is_as_spoken(evening) and is_on_its_way(self, evening)

    prove every was: Evening {
      if could_resume(self, was) { could_play(evening, name, @has_waiter_in(at)) }
    } by {
      if could_resume(self, was) { keeps_step(self, evening, was) }
    }

    if not play_again(edit evening, name, @has_waiter_in(at)) { return none }
  }

  prove every was: Evening {
    if could_resume(self, was) { evening.rounds == was.rounds }
  } by {
    if could_resume(self, was) { keeps_step(self, evening, was) }
  }

  answers = evening.rounds.map(round => round.theirs.name)
  if @heard is some(heard) and heard != answers { return none }
  @finish(evening)
}

// Plays one round, and returns false if it can't have been played.
fn play_again(edit evening: Evening, name: Str, had_waiter: Bool) -> Bool {
  proved require is_as_spoken(evening)
  claim result == could_play(old evening, name, had_waiter)
  claim evening.menu == old evening.menu and evening.enthusiasms == old evening.enthusiasms
  claim if result {
    is_as_spoken(evening)
      and evening.plan == old evening.plan
      and evening.rounds.last() is some(last)
      and evening.rounds == old evening.rounds + [last]
      and last.yours.name == name
      and last.had_waiter == had_waiter
  }

  word = collection.named(name) else return false
  evening.move_on()
  if had_waiter { evening.ask_waiter() }
  if evening.has_waiter != had_waiter { return false }
  evening.say(word) catch _ { return false }
  true
}

// Takes the steps that came after the last round, and is none if they can't have been taken.
fn Saved.finish(self, take evening: Evening) -> Evening? {
  proved require is_as_spoken(evening) and evening.plan == @plan
  spec spoken = old evening
  claim if result is some(now) { has_same_talk(now, spoken) and ends_as(self, now) }
  claim every was: Evening {
    if has_same_talk(was, spoken) and ends_as(self, was) { result is not none }
  }

  stage = try @stage_reached(evening.stage)
  has_waiter = @has_waiter_in(evening.rounds.size)

  // These go in the order that a player takes them, since each does nothing out of its turn. The
  // waiter only comes while there's talk, the guess only opens once the talk has ended, and it
  // can't be changed after it's handed in.
  if stage != :napkin { evening.move_on() }
  if has_waiter { evening.ask_waiter() }
  if stage is :guessing | :over { evening.leave() }
  evening.change_guess(@guess)
  if stage == :over { evening.hand_in() }

  // So a step that the rules don't allow shows up here, as a difference from the save.
  if evening.stage != stage or evening.has_waiter != has_waiter or evening.guess != @guess {
    return none
  }

  evening
}

// How far the player had got. It's none for a dinner whose save contradicts itself.
fn Saved.stage_reached(self, after_last_word: Stage) -> Stage? {
  match @plan {
    :drinks => if @is_over { :over } else { after_last_word }
    :dinner => if @is_over and @stage != :over { none } else { @stage }
  }
}

fn Saved.has_waiter_in(self, at: Int) -> Bool { @waiter.get(at) == true }

// A reload can't lose the evening, or get a different word out of the date, for a past round or
// for the coming one.
pub proof fn comes_back_the_same(partner: Partner, was: Evening) {
  require was.menu == collection.all_words

  claim Saved.of(partner, was).replay() == was
}

// The collection may have changed since an evening was saved. Whatever menu it was played from,
// the rounds that come back are the ones that the player saw.
pub proof fn never_rewrites_the_past(partner: Partner, was: Evening, now: Evening) {
  require Saved.of(partner, was).replay() == now

  claim now.rounds.size == was.rounds.size
  claim every at, round in was.rounds {
    now.rounds[at].yours.name == round.yours.name
      and now.rounds[at].theirs.name == round.theirs.name
  }
}
