// Dinner's score. It's worked out afresh from what has happened, and never kept as a running total,
// so nothing can be counted twice.
import ./courses { Course, misses_in }
import ./evening { Evening, serves_in_order }
import ./guessing { count_right }
import ./rounds { Round }
import ./tags { Kind }

pub const match_hearts = 10
pub const least_match_hearts = 1
pub const miss_price = 1
pub const waiter_price = 2
pub const guess_hearts = 3
pub const most_hearts = Course.all.size * match_hearts + Kind.all.size * guess_hearts

// How one course's hearts add up.
pub data Reckoning { misses: Size, waiter_rounds: Size, is_matched: Bool }

pub fn reckon(course: Course, rounds: [Round]) -> Reckoning {
  claim result.misses
    == rounds.count(round => round.course == course and round.yours.name != round.theirs.name)
  claim result.waiter_rounds == rounds.count(round => round.course == course and round.had_waiter)
  claim result.is_matched
    == rounds.any(round => round.course == course and round.yours.name == round.theirs.name)

  Reckoning {
    misses: misses_in(course, rounds),
    waiter_rounds: rounds.count(round => round.course == course and round.had_waiter),
    is_matched: rounds.any(round => round.course == course and round.is_match()),
  }
}

// What's left of a match's hearts once the misses and the waiter are paid for. It may be below
// zero.
pub fn Reckoning.balance(self) -> Int {
  match_hearts - miss_price * @misses - waiter_price * @waiter_rounds
}

pub fn Reckoning.hearts(self) -> Int {
  claim result == if @is_matched { max(1, 10 - @misses - 2 * @waiter_rounds) } else { 0 }

  // A match is always worth more than none, and never more than a perfect course.
  claim 0 <= result <= 10 and (result > 0) == @is_matched

  if @is_matched { max(least_match_hearts, @balance()) } else { 0 }
}

pub fn hearts_so_far(rounds: [Round]) -> Int {
  claim result
    == reckon(:starter, rounds).hearts()
      + reckon(:main, rounds).hearts()
      + reckon(:dessert, rounds).hearts()

  Course.all.sum(course => reckon(course, rounds).hearts())
}

// What a match in the coming round would earn.
pub fn at_stake(course: Course, rounds: [Round], has_waiter: Bool) -> Int {
  so_far = reckon(course, rounds)
  waiter_rounds = so_far.waiter_rounds + if has_waiter { 1 } else { 0 }
  Reckoning { ..so_far, waiter_rounds, is_matched: true }.hearts()
}

// A match earns just what was on show before it, and no round ever costs a heart that's been
// earned.
pub proof fn pays_what_was_promised(evening: Evening, at: Int, course: Course) {
  require 0 <= at < evening.rounds.size and evening.rounds[at].course == course

  spec round = evening.rounds[at]
  spec before = evening.rounds[..at]
  claim hearts_so_far(evening.rounds[..at + 1]) - hearts_so_far(before)
    == if round.is_match() { at_stake(course, before, round.had_waiter) } else { 0 }

  serves_in_order(evening, at)
  prove not reckon(course, before).is_matched
}

// Only a dinner whose guess is in has a total, since it tells how many of the guesses are right.
pub fn total_hearts(evening: Evening) -> Int? {
  claim (result is not none) == (evening.plan == :dinner and evening.stage == :over)
  claim if result is some(total) {
    total == hearts_so_far(evening.rounds) + 3 * count_right(evening.guess, evening.enthusiasms)
      and 0 <= total <= 42
  }

  if evening.plan == :drinks or not evening.is_over() { return none }
  hearts_so_far(evening.rounds) + guess_hearts * count_right(evening.guess, evening.enthusiasms)
}

// Returns true if the total is a new best, which a tie isn't.
pub fn raise_best(edit best: Int?, total: Int) -> Bool {
  claim best == max(total, old best else total)
  claim result == (best != old best)

  if best is some(to_beat) and total <= to_beat { return false }
  best = total
  true
}
