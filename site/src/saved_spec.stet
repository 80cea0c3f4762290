// The terms that the claims in saved.stet are worded with, and a lemma for their proofs. None of
// this runs.
part of saved

spec fn is_record_of(saved: Saved, evening: Evening) -> Bool {
  saved.enthusiasms == evening.enthusiasms
    and saved.said.size == evening.rounds.size
    and (every at, round in evening.rounds { round.yours.name == saved.said[at] })
    and (if saved.heard is some(heard) { heard == evening.rounds.map(round => round.theirs.name) })
    and (every at, round in evening.rounds { round.had_waiter == saved.has_waiter_in(at) })
    and saved.plan == evening.plan
    and ends_as(saved, evening)
}

// The evening has what the save says of the time since its last round.
spec fn ends_as(saved: Saved, evening: Evening) -> Bool {
  is_at_saved_stage(saved, evening)
    and evening.has_waiter == saved.has_waiter_in(evening.rounds.size)
    and saved.guess == evening.guess
}

// Unless the player had left, drinks is over only if the rules ended it. This doesn't ask
// `stage_reached`, so a slip there can't change both.
spec fn is_at_saved_stage(saved: Saved, evening: Evening) -> Bool {
  match saved.plan {
    :drinks => evening.is_over() == (saved.is_over or evening.has_run_its_course())
    :dinner => evening.stage == saved.stage and (evening.is_over() or not saved.is_over)
  }
}

spec fn could_resume(saved: Saved, evening: Evening) -> Bool {
  evening.menu == collection.all_words and is_record_of(saved, evening)
}

// The player has taken no step since the last round.
spec fn is_as_spoken(evening: Evening) -> Bool {
  not evening.has_waiter
    and evening.guess.is_empty()
    and (evening.stage == :napkin) == ends_course(evening.rounds)
    and (evening.stage == :napkin or evening.is_talking() != evening.has_run_its_course())
    and (evening.plan == :drinks or not evening.is_over())
}

// The evening is the one that was saved, as far as it goes.
spec fn is_on_its_way(saved: Saved, evening: Evening) -> Bool {
  evening.menu == collection.all_words
    and evening.enthusiasms == saved.enthusiasms
    and evening.plan == saved.plan
    and evening.rounds.size <= saved.said.size
    and every at, round in evening.rounds {
      round.yours.name == saved.said[at] and round.had_waiter == saved.has_waiter_in(at)
    }
}

spec fn could_play(evening: Evening, name: Str, had_waiter: Bool) -> Bool {
  collection.named(name) is some(word)
    and evening.menu.has(word)
    and not was_said(word, evening.rounds)
    and not evening.has_run_its_course()
    and (ideas_have_a_price(evening.plan, evening.rounds) or not had_waiter)
}

spec fn has_same_talk(one: Evening, other: Evening) -> Bool {
  one.menu == other.menu
    and one.enthusiasms == other.enthusiasms
    and one.plan == other.plan
    and one.rounds == other.rounds
}

// A replay that's under way has the rounds that the evening had, and can take its next step.
proof fn keeps_step(saved: Saved, now: Evening, was: Evening) {
  require is_on_its_way(saved, now) and could_resume(saved, was)

  claim now.rounds == was.rounds[..now.rounds.size]
  claim if was.rounds.get(now.rounds.size) is some(next) {
    collection.named(next.yours.name) == next.yours
      and now.menu.has(next.yours)
      and not was_said(next.yours, now.rounds)
      and not now.has_run_its_course()
      and (ideas_have_a_price(now.plan, now.rounds) or not next.had_waiter)
  }

  prove every round in was.rounds { collection.named(round.yours.name) == round.yours } by {
    collection.is_found_by_name(round.yours)
  }

  prove every at, round in now.rounds { round.yours == was.rounds[at].yours } by {
    collection.is_found_by_name(round.yours)
  }

  follows_from_your_words(now, was, now.rounds.size)
}
