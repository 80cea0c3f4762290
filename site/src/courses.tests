import ./evening { Evening, Refusal }
import ./helpers { dinner_after, drinks_after, slow_starter, three_courses, word }

fn heard_in(course: Course, evening: Evening) -> Text {
  rounds_in(course, evening.rounds).map(round => round.theirs.name).join(" ")
}

test "a course ends at a match or its sixth miss, and the guess comes after dessert's napkin" {
  var evening = dinner_after(three_courses)
  expect heard_in(:starter, evening) == "coffee pancake"
  expect heard_in(:main, evening) == "newspaper candle chess"
  expect heard_in(:dessert, evening) == "chef mouse hedgehog rabbit panda goat"
  expect evening.stage == :napkin
  evening.move_on()
  expect evening.stage == :guessing
}

test "a match in the sixth round ends one course, and one in the first round ends the next" {
  evening = dinner_after(slow_starter + ["newspaper"])
  expect heard_in(:starter, evening) == "coffee pancake croissant fries sunrise bell"
  expect heard_in(:main, evening) == "newspaper" and evening.stage == :napkin
}

test "no word is said over a napkin, and none comes back from an earlier course" {
  var evening = dinner_after(["beach", "pancake"])
  expect evening.say(word("moon")) fails Refusal.not_talking
  evening.move_on()
  evening.move_on()
  for name in ["beach", "coffee", "pancake"] {
    expect evening.say(word(name)) fails Refusal.already_said
  }

  expect coming_course(evening.plan, evening.rounds) == :main and evening.rounds.size == 2
}

test "the plan can be switched until the first word, and the date stays the same" {
  var evening = drinks_after([])
  evening.switch_to(:dinner)
  expect evening == dinner_after([])
  evening.say(word("beach"))
  evening.switch_to(:drinks)
  expect evening == dinner_after(["beach"])
}

test "leaving dinner leads to the guess, and so does running out of words" {
  var left = dinner_after(three_courses[..each(1, 2, 3)])
  left.leave()
  left.move_on()
  expect left.stage == :guessing

  var short = Evening([word("beach"), word("coffee")], [:cafe], plan: :dinner)
  short.say(word("beach"))
  expect short.stage == :guessing
}

fn outline(evening: Evening) -> List<(Course, Size, Size)> {
  servings(evening.rounds).map(serving => (serving.course, serving.start, serving.rounds.size))
}

test "dinner has a serving for each course that has begun, and drinks has none" {
  expect outline(dinner_after([])) == [] and outline(drinks_after(slow_starter)) == []
  expect outline(dinner_after(three_courses[..2])) == [(:starter, 0, 2)]
  expect outline(dinner_after(three_courses)) == [(:starter, 0, 2), (:main, 2, 3), (:dessert, 5, 6)]
}
