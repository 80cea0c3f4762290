import ./helpers { dinner_after, three_courses, word }
import ./scoring { Reason }
import ./tags { Tag }

test "an explanation says when an enthusiasm changed the date's mind" {
  menu = ["beach", "coconut", "coffee", "ghost", "pancake"].map(name => word(name))
  var evening = Evening(menu, [:tropics, :black, :busy])
  evening.say(word("beach"))
  evening.say(word("ghost"))
  explanation = explain(evening, 1)
  expect explanation.theirs.word.name == "coconut" and explanation.theirs.score == 36
  expect explanation.runner_up?.score == 34
  expect explanation.untilted == word("pancake")
  expect explanation.yours.score == 0 and explanation.your_place == 3
  expect explain(evening, 0).untilted is none
}

test "the last word on the menu has no runner-up" {
  var evening = Evening([word("beach")], [])
  evening.say(word("beach"))
  expect explain(evening, 0).runner_up is none
}

test "a course's first round has no links, but has what the date learned in earlier courses" {
  explanation = explain(dinner_after(three_courses), 5)
  expect explanation.previous is none and explanation.theirs.word.name == "chef"
  expect explanation.theirs.credits.map(credit => (credit.tag, credit.reason, credit.points)) == [
    (Tag.cafe, Reason.enthusiasm, 3),
    (Tag.busy, Reason.enthusiasm, 3),
    (Tag.cafe, Reason.hunch(2), 1),
    (Tag.white, Reason.hunch(2), 1),
  ]
  expect explanation.runner_up?.word == word("computer") and explanation.runner_up?.score == 8
}
