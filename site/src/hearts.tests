import ./helpers { dinner_after, slow_starter, three_courses, word }

fn by_course(rounds: [Round]) -> List<Int> {
  Course.all.map(course => reckon(course, rounds).hearts())
}

test "a miss costs one heart and the waiter two, and a course with no match earns none" {
  rounds = dinner_after(three_courses, waiter_at: [3, 7]).rounds
  expect by_course(rounds) == [9, 6, 0] and hearts_so_far(rounds) == 15
}

test "a match earns at least one heart, and the next course starts at ten again" {
  names = slow_starter + ["newspaper"]
  expect by_course(dinner_after(names).rounds) == [5, 10, 0]
  expect by_course(dinner_after(names, waiter_at: [5]).rounds) == [3, 10, 0]
  expect by_course(dinner_after(names, waiter_at: [1, 2, 3, 4, 5]).rounds) == [1, 10, 0]
}

test "the waiter is paid once in a round, however often he's asked" {
  var evening = dinner_after(["beach"])
  expect at_stake(:starter, evening.rounds, evening.has_waiter) == 9
  evening.ask_waiter()
  evening.ask_waiter()
  expect at_stake(:starter, evening.rounds, evening.has_waiter) == 7
  evening.say(word("pancake"))
  expect hearts_so_far(evening.rounds) == 7 and not evening.has_waiter
}

test "the waiter can't be paid in a course's first round, or over a napkin" {
  expect dinner_after(three_courses, waiter_at: [0, 2, 5]) == dinner_after(three_courses)

  var evening = dinner_after(["beach", "pancake"])
  evening.ask_waiter()
  expect not evening.has_waiter
}
