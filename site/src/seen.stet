// What a player may know. Any code that holds an Evening can work out its sealed word, so the
// views are given this in its place.
import ./courses { Course, Plan, coming_course, ideas_have_a_price, last_words, rounds_in }
import ./evening { Evening, Stage }
import ./guessing { count_right }
import ./partners { Partner }
import ./rounds { Round }
import ./tags { Tag }
import ./words { Word }

pub data Seen {
  partner: Partner,
  plan: Plan,
  stage: Stage,
  rounds: List<Round>,
  has_waiter: Bool,
  guess: List<Tag>,
  // This is none for as long as the evening lasts. After that it has nothing left to hide.
  finished: Evening?,
}

pub fn Seen.of(partner: Partner, evening: Evening) -> Seen {
  claim result.partner == partner and result.rounds == evening.rounds
  claim result.plan == evening.plan and result.stage == evening.stage
  claim result.has_waiter == evening.has_waiter and result.guess == evening.guess
  claim if evening.is_over() { result.finished == evening } else { result.finished is none }
  claim result.is_over() == evening.is_over()

  Seen {
    partner,
    plan: evening.plan,
    stage: evening.stage,
    rounds: evening.rounds,
    has_waiter: evening.has_waiter,
    guess: evening.guess,
    finished: if evening.is_over() { evening } else { none },
  }
}

pub fn Seen.is_over(self) -> Bool { @finished is not none }

// The course that's on the table. There's none at drinks, or once it's time to guess.
pub fn Seen.course(self) -> Course? {
  match @stage {
    :talking => coming_course(@plan, @rounds)
    :napkin => try @rounds.last()?.course
    :guessing | :over => none
  }
}

pub fn Seen.course_rounds(self) -> List<Round> { rounds_in(@course(), @rounds) }

// The round that's still in the air. Clearing a course away clears that too.
pub fn Seen.last(self) -> Round? { last_words(@course(), @rounds) }

pub fn Seen.shows_ideas(self) -> Bool { @has_waiter or not ideas_have_a_price(@plan, @rounds) }

// How many of the guesses were right, once they're in.
pub fn Seen.right_count(self) -> Size? {
  evening = try @finished
  if evening.plan == :dinner { count_right(evening.guess, evening.enthusiasms) } else { none }
}

// The same words have been said, and the player has taken the same steps.
spec fn have_gone_alike(one: Evening, other: Evening) -> Bool {
  one.menu == other.menu
    and one.rounds == other.rounds
    and one.plan == other.plan
    and one.stage == other.stage
    and one.has_waiter == other.has_waiter
    and one.guess == other.guess
}

// Two dates who have said the same words can't be told apart while their evenings last, whatever
// their enthusiasms and sealed words. There's a claim here for each thing that `referee` tells,
// apart from its snapshots, which can't be read.
pub proof fn gives_nothing_away(partner: Partner, one: Evening, other: Evening, word: Word) {
  require have_gone_alike(one, other) and not one.is_over()

  claim Seen.of(partner, one) == Seen.of(partner, other)
  claim one.refusal_of(word) == other.refusal_of(word)
}

// Nor does any step but a word tell them apart, short of the bill.
pub proof fn no_step_gives_anything_away(one: Evening, other: Evening, step: Step) {
  require have_gone_alike(one, other)
  claim have_gone_alike(after(step, one), after(step, other))
}

pub type Step = switch_to(Plan) | ask_waiter | move_on | leave | change_guess(List<Tag>) | hand_in

// Only the claim above calls this.
fn after(step: Step, evening: Evening) -> Evening {
  var now = copy evening
  match step {
    :switch_to(plan) => now.switch_to(plan)
    :ask_waiter => now.ask_waiter()
    :move_on => now.move_on()
    :leave => now.leave()
    :change_guess(guess) => now.change_guess(guess)
    :hand_in => now.hand_in()
  }

  now
}
