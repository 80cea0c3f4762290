import ./collection { all_words }
import ./hearts { at_stake, hearts_so_far, total_hearts }
import ./helpers { round, word }

fn evening_of(names: [Str], take enthusiasms: List<Tag>) -> Evening {
  Evening(names.map(name => word(name)), enthusiasms)
}

test "the date opens with an enthusiasm, then looks between the two words" {
  var evening = evening_of(["beach", "coconut", "coffee", "ghost", "tea"], [:cafe, :busy])
  evening.say(word("beach"))
  expect not evening.is_over() and not evening.is_matched()
  evening.say(word("coconut"))
  expect evening.rounds == [round("beach", "coffee"), round("coconut", "coconut")]
  expect evening.is_over() and evening.is_matched()
  expect evening.say(word("tea")) fails Refusal.evening_is_over
}

// Between BEACH and COFFEE, PANCAKE's links are worth 34, and COCONUT's 33.
test "an enthusiasm tilts a close choice" {
  menu = ["beach", "coconut", "coffee", "ghost", "pancake"]
  for (enthusiasm, expected) in [(Tag.space, "pancake"), (Tag.tropics, "coconut")] {
    var evening = evening_of(menu, [:busy, :black, enthusiasm])
    evening.say(word("beach"))
    expect evening.sealed == word(expected)
  }
}

test "a tie goes to the word that's first on the menu" {
  expect evening_of(["ghost", "tea", "coffee"], [:cafe]).sealed == word("tea")
}

test "neither player's earlier word may be said again, and a refusal changes nothing" {
  var evening = evening_of(["beach", "coconut", "coffee", "ghost"], [:cafe])
  evening.say(word("beach"))
  before = copy evening
  expect evening.say(word("beach")) fails Refusal.already_said
  expect evening.say(word("coffee")) fails Refusal.already_said
  expect evening.say(word("tea")) fails Refusal.not_on_the_menu
  expect evening == before
}

test "the evening ends without a match when the words run out, or when the player leaves" {
  var short = evening_of(["beach", "coffee"], [:cafe])
  short.say(word("beach"))
  expect short.is_over() and not short.is_matched()

  var abandoned = evening_of(["beach", "coffee"], [:cafe])
  abandoned.leave()
  expect abandoned.say(word("beach")) fails Refusal.evening_is_over
}

// This works a score out in another way, from the words of the README.
fn model_score(candidate: Word, enthusiasms: [Tag], earlier: [Round], last_two: Round?) -> Int {
  var score = 0
  if last_two is some(last) {
    var best = List<Int>()
    for side in [last.yours, last.theirs] {
      weights = Tag.all.filter(t => candidate.has(t) and side.has(t)).map(t => t.kind.weight)
      score += weights.sum()
      if weights.max() is some(weight) { best.push(weight) }
    }

    if best.size == 2 { score += 2 * best.sum() }
  }

  for tag in candidate.tags {
    if enthusiasms.has(tag) { score += 3 }
    score += min(4, max(0, earlier.count(round => round.yours.tags.has(tag)) - 1))
  }

  score
}

test "the date plays as a plain model does" (enthusiasms: [Tag; 4], picks: [u16; 6]) {
  var evening = Evening(all_words, enthusiasms[..])
  var unsaid = copy all_words
  for pick in picks {
    if evening.is_over() { break }
    scores = unsaid.map(
      candidate => model_score(candidate, enthusiasms, evening.rounds, evening.rounds.last())
    )
    theirs = copy unsaid[scores.find(scores.max() else 0) else panic("there's a highest score")]
    yours = copy unsaid[Int(pick) % unsaid.size]
    evening.say(yours)
    expect evening.rounds.last() == Round { yours, theirs }
    unsaid.retain(other => other != yours and other != theirs)
  }
}

// A player with a pick that four divides has read the date's mind.
data Turn { pick: u16, presses_waiter: Bool }

// This model keeps a running score, from the words of the README.
test "dinner goes as a plain model does" (enthusiasms: [Tag; 4], turns: [Turn; 18]) {
  set_time_limit(2m)
  var evening = Evening(all_words, enthusiasms[..], plan: :dinner)
  var unsaid = copy all_words, earlier = List<Round>(), last_two: Round? = none
  var courses_done = 0, misses = 0, prize = 10, hearts = 0
  for turn in turns {
    if courses_done == 3 { break }
    if turn.presses_waiter {
      evening.ask_waiter()
      if last_two is not none { prize -= 2 }
    }

    course = coming_course(:dinner, evening.rounds) else panic("dinner has courses")
    expect Int(course) == courses_done
    expect at_stake(course, evening.rounds, evening.has_waiter) == max(1, prize)

    scores = unsaid.map(candidate => model_score(candidate, enthusiasms, earlier, last_two))
    theirs = copy unsaid[scores.find(scores.max() else 0) else panic("there's a highest score")]
    is_lucky = turn.pick % 4 == 0
    yours = if is_lucky { copy theirs } else { copy unsaid[Int(turn.pick) % unsaid.size] }
    evening.say(yours)
    expect evening.rounds.last()?.theirs == theirs
    unsaid.retain(other => other != yours and other != theirs)
    last_two = Round { yours, theirs }
    earlier.push(Round { yours, theirs })
    if yours == theirs {
      hearts += max(1, prize)
    } else {
      (misses, prize) = (misses + 1, prize - 1)
    }

    expect hearts_so_far(evening.rounds) == hearts
    expect (evening.stage == :napkin) == (yours == theirs or misses == 6)
    if evening.stage == :napkin {
      (courses_done, misses, prize, last_two) = (courses_done + 1, 0, 10, none)
      evening.move_on()
    }
  }

  expect evening.stage == :guessing
  guess: List<Tag> = [:seaside, :eating, :red, :cozy]
  evening.change_guess(guess)
  evening.hand_in()
  expect total_hearts(evening) == hearts + 3 * guess.count(tag => enthusiasms.has(tag))
}
