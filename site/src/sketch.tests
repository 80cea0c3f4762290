import ./helpers { round }

test "the trails are nearer in a closer round, and meet at a match" {
  rounds = [round("beach", "coffee"), round("coconut", "pancake"), round("honey", "honey")]
  expect stop_for(rounds, 0) == Stop { yours: 144, theirs: 392, y: 188 }
  expect stop_for(rounds, 1) == Stop { yours: 198, theirs: 390, y: 294 }
  expect stop_for(rounds, 2) == Stop { yours: 274, theirs: 274, y: 400 }
  expect napkin_height(rounds) == napkin_width
}

test "a long evening gets a longer napkin, and its rounds don't crowd" {
  rounds = List.filled(40, round("beach", "coffee"))
  expect stop_for(rounds, 39).y - stop_for(rounds, 38).y == 68
  expect napkin_height(rounds) - stop_for(rounds, 39).y == 158
}

expect trail_through([(0, 0), (10, 20)]) == "M0 0C0 10 10 10 10 20"
