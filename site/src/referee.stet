// Holds the evening that's being played. This is the only file with state that can see the
// enthusiasms or work out the sealed word, so keep it small.
import storage
import ./collection { all_words }
import ./courses { Plan }
import ./evening { Evening, Refusal, keeps_its_word }
import ./guessing { with_pick }
import ./hearts { raise_best, total_hearts }
import ./partners { Partner, random_enthusiasms, random_partner }
import ./saved { Saved }
import ./seen { Seen }
import ./tags { Tag }
import ./words { Word }

// The evening as it stood at one moment, secrets and all. Other files can't look inside one, and
// can only tell whether two are the same.
pub type Snapshot { partner: Partner, evening: Evening }

// Each tab has a date of its own, so two tabs can't talk over each other.
live saved = storage.slot<Saved?>("evening", none, area: :tab, on.outside_change: catch_up())

// The best dinner is the same for them all.
live saved_best = storage.slot<Int?>("best", none)

var partner = @saved.value?.partner else random_partner()
var evening = saved_evening()
var was_new_best = saved_as_new_best()

pub live seen = Seen.of(@partner, @evening)
live total = total_hearts(@evening)
pub live best = @saved_best.value

// Another tab may have beaten it since.
pub live shows_new_best = @was_new_best and @total == @best

task save {
  restart on @partner, @evening, @was_new_best

  @saved.set(Saved.of(@partner, @evening, was_new_best: @was_new_best))
}

// A total can't beat itself, so it does no harm that this runs again after a reload.
task keep_best {
  restart on @total

  earned = @total else return
  if @saved_best.change(it => raise_best(edit it, earned)) { @was_new_best = true }
}

// A sleeping page isn't always told of the saves that it missed.
task look_again {
  loop {
    await Window.wait_for(["visibilitychange"])
    @saved.read_again()
    @saved_best.read_again()
  }
}

fn saved_evening() -> Evening {
  claim if @saved.value?.replay() is some(evening) { result == evening }

  @saved.value?.replay() else new_evening(:drinks)
}

// If the saved dinner couldn't be brought back, the new evening doesn't inherit its record.
fn saved_as_new_best() -> Bool { @evening.is_over() and @saved.value?.was_new_best == true }

// The Back button can wake this page after another copy of it has played on in the same tab.
fn catch_up() {
  claim identical(@evening, old @evening)
    or any saved_evening() returned evening { @evening == evening }

  @partner = @saved.value?.partner else return
  @evening = saved_evening()
  @was_new_best = saved_as_new_best()
}

fn new_evening(plan: Plan) -> Evening { Evening(all_words, random_enthusiasms(), plan: plan) }

pub fn snapshot() -> Snapshot {
  claim result.partner == @partner and result.evening == @evening

  Snapshot { partner: @partner, evening: @evening }
}

pub fn refusal_of(word: Word) -> Refusal? {
  // This ties the answer to `gives_nothing_away`, so that it can't come to depend on a secret.
  claim result == @evening.refusal_of(word)

  @evening.refusal_of(word)
}

pub fn switch_to(plan: Plan) {
  claim keeps_its_word(old @evening, @evening)

  @evening.switch_to(plan)
}

pub fn say(word: Word) {
  claim keeps_its_word(old @evening, @evening)
  claim succeeds == ((old @evening).refusal_of(word) is none)
  claim if fails refusal { (old @evening).refusal_of(word) == refusal }
  claim if fails { identical(@evening, old @evening) }
  claim if succeeds {
    @evening.rounds.size == old @evening.rounds.size + 1 and @evening.rounds.last()?.yours == word
  }

  @evening.say(word)
}

pub fn ask_waiter() {
  claim identical(@evening, old @evening) or (@evening.has_waiter and not old @evening.has_waiter)
  claim keeps_its_word(old @evening, @evening)

  @evening.ask_waiter()
}

pub fn move_on() {
  claim keeps_its_word(old @evening, @evening)

  @evening.move_on()
}

// Only the evening that the player was asked about is ended, and only as it stood then.
pub fn leave(asked_about: Snapshot) {
  claim if asked_about.partner == @partner and asked_about.evening == old @evening {
    @evening.stage is :guessing | :over
      and @evening.rounds == old @evening.rounds
      and @evening.is_over() == (@evening.plan == :drinks or (old @evening).is_over())
  } else {
    identical(@evening, old @evening)
  }

  claim keeps_its_word(old @evening, @evening)

  if asked_about == snapshot() { @evening.leave() }
}

pub fn pick(tag: Tag) {
  claim @evening.stage == old @evening.stage and keeps_its_word(old @evening, @evening)
  claim if @evening.stage == :guessing {
    @evening.guess == with_pick(old @evening.guess, tag)
  } else {
    @evening == old @evening
  }

  @evening.change_guess(with_pick(@evening.guess, tag))
}

pub fn hand_in() {
  claim @evening.guess == old @evening.guess and keeps_its_word(old @evening, @evening)

  @evening.hand_in()
}

pub fn meet_someone_new() {
  // A date who has a word sealed can't be swapped for another.
  claim if not (old @evening).is_over() { identical(@evening, old @evening) }

  claim @evening.plan == old @evening.plan

  // The last bill gave away the old enthusiasms, so the new ones come from a draw of their own.
  claim if (old @evening).is_over() {
    @evening.rounds.is_empty()
      and @evening.menu == all_words
      and any random_enthusiasms() returned drawn { @evening.enthusiasms == drawn }
  }

  if not @evening.is_over() { return }
  plan = @evening.plan
  @partner = @partner.next()
  @was_new_best = false
  @evening = new_evening(plan)
}
