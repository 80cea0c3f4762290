import ./helpers { word }

test "an explanation says when an enthusiasm changed the date's mind" {
  menu = ["beach", "coconut", "coffee", "ghost", "pancake"].map(name => word(name))
  var evening = Evening(menu, [:tropics, :black, :busy])
  evening.say(word("beach"))
  evening.say(word("ghost"))
  explanation = explain(evening, 1)
  expect explanation.theirs.word.name == "coconut" and explanation.theirs.score == 36
  expect explanation.runner_up?.score == 34
  expect explanation.untilted == word("pancake")
  expect explanation.yours.score == 0 and explanation.your_place == 3
  expect explain(evening, 0).untilted is none
}

test "the last word on the menu has no runner-up" {
  var evening = Evening([word("beach")], [])
  evening.say(word("beach"))
  expect explain(evening, 0).runner_up is none
}
