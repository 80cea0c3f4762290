import ./helpers { dinner_after, dot_loves, slow_starter, three_courses, word }
import ./tags { Tag }

fn by_course(rounds: [Round]) -> List<Int> {
  Course.all.map(course => reckon(course, rounds).hearts())
}

test "a miss costs one heart and the waiter two, and a course with no match earns none" {
  rounds = dinner_after(three_courses, waiter_at: [3, 7]).rounds
  expect by_course(rounds) == [9, 6, 0] and hearts_so_far(rounds) == 15
}

test "a match earns at least one heart, and the next course starts at ten again" {
  names = slow_starter + ["newspaper"]
  expect by_course(dinner_after(names).rounds) == [5, 10, 0]
  expect by_course(dinner_after(names, waiter_at: [5]).rounds) == [3, 10, 0]
  expect by_course(dinner_after(names, waiter_at: [1, 2, 3, 4, 5]).rounds) == [1, 10, 0]
}

test "the waiter is paid once in a round, however often he's asked" {
  var evening = dinner_after(["beach"])
  expect at_stake(:starter, evening.rounds, evening.has_waiter) == 9
  evening.ask_waiter()
  evening.ask_waiter()
  expect at_stake(:starter, evening.rounds, evening.has_waiter) == 7
  evening.say(word("pancake"))
  expect hearts_so_far(evening.rounds) == 7 and not evening.has_waiter
}

test "the waiter can't be paid in a course's first round, or over a napkin" {
  expect dinner_after(three_courses, waiter_at: [0, 2, 5]) == dinner_after(three_courses)

  var evening = dinner_after(["beach", "pancake"])
  evening.ask_waiter()
  expect not evening.has_waiter
}

test "a guess counts once all four are handed in, and then it can't be changed" {
  var evening = dinner_after(three_courses, waiter_at: [3])
  evening.move_on()
  evening.change_guess([:cafe, :waking, :white])
  evening.hand_in()
  expect evening.stage == :guessing and total_hearts(evening) is none
  evening.change_guess([:cafe, :waking, :white, :cozy])
  evening.hand_in()
  expect total_hearts(evening) == 21 and most_hearts == 42
  evening.change_guess(dot_loves)
  evening.leave()
  evening.hand_in()
  expect total_hearts(evening) == 21
}

test "a player who leaves keeps the hearts of the finished courses" {
  var evening = dinner_after(["beach", "pancake", "moon"])
  evening.ask_waiter()
  evening.leave()
  evening.change_guess([:cafe, :waking, :black, :cozy])
  evening.hand_in()
  expect by_course(evening.rounds) == [9, 0, 0] and total_hearts(evening) == 18
}

test "naming every tag is no way to guess right" { expect count_right(Tag.all, dot_loves) == 0 }
