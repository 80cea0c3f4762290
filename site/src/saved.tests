import ./helpers

test "an evening comes back as it was, sealed word and all" (
  enthusiasms: [Tag; 4],
  picks: [u16; 4],
  leaves: Bool,
) {
  var evening = Evening(collection.all_words, enthusiasms[..])
  for pick in picks {
    word = collection.all_words[Int(pick) % collection.all_words.size]
    if evening.refusal_of(word) is none { evening.say(word) }
  }

  if leaves { evening.leave() }
  expect json.decode<Saved>(json.encode(Saved.of(:otto, evening))).replay() == evening
}

test "an evening that breaks the rules doesn't come back" {
  expect Saved { partner: :dot, enthusiasms: [], said: ["beach", "beach"] }.replay() is none
  expect Saved { partner: :dot, enthusiasms: [], said: ["tiramisu"] }.replay() is none
}

test "an evening outlasts a change to the collection that leaves its rounds as they were" {
  menu = collection.all_words.filter(word => word.name != "yoga")
  evening = helpers.drinks_after(["beach", "ghost"], menu: menu)
  expect Saved.of(:dot, evening).replay()?.rounds == evening.rounds
}

test "a save from before the date's words were kept still comes back" {
  text = `{"partner":"dot","enthusiasms":["cafe","waking","black","busy"],"said":["beach"]}`
  expect json.decode<Saved>(text).replay()?.rounds == [helpers.round("beach", "coffee")].list()
}

type Step = say(pick: u16) | ask_waiter | move_on | leave | guess(is_whole: Bool) | hand_in

test "a dinner comes back as it was, wherever it had got to" (known: u8, steps: [Step; 5]) {
  count = Int(known) % (helpers.three_courses.size + 1)
  var evening = helpers.dinner_after(helpers.three_courses[..count], waiter_at: [3, 6, 7])
  for step in steps {
    match step {
      :say(pick) => {
        word = collection.all_words[Int(pick) % collection.all_words.size]
        if evening.refusal_of(word) is none { evening.say(word) }
      }
      :ask_waiter => evening.ask_waiter()
      :move_on => evening.move_on()
      :leave => evening.leave()
      :guess(true) => evening.change_guess([:cafe, :art, :red, :busy])
      :guess(false) => evening.change_guess([:red])
      :hand_in => evening.hand_in()
    }

    expect json.decode<Saved>(json.encode(Saved.of(:dot, evening))).replay() == evening
  }
}

test "a dinner that can't have gone that way doesn't come back" {
  saved = Saved.of(:dot, helpers.dinner_after(["beach"]))
  expect saved.replay() is not none
  expect Saved { ..saved, waiter: [true] }.replay() is none
  expect Saved { ..saved, stage: :napkin }.replay() is none
  expect Saved { ..saved, guess: [:cafe] }.replay() is none
  expect Saved { ..saved, stage: :over, is_over: true, guess: [:cafe] }.replay() is none
}

test "drinks goes by is_over whatever its stage says, but a match ends it anyway" {
  (stage, is_over) = (Stage.all[each(0..4)], each(false, true))
  missed = Saved { ..Saved.of(:dot, helpers.drinks_after(["beach"])), stage, is_over }
  expect missed.replay()?.stage == if is_over { Stage.over } else { Stage.talking }

  matched = Saved { ..Saved.of(:dot, helpers.drinks_after(["coffee"])), stage, is_over }
  expect matched.replay()?.stage == :over
}

test "dinner goes by its stage, and doesn't come back if only is_over says that it has ended" {
  stage = Stage.all[each(0..4)]
  guess: List<Tag> = if stage == :over { helpers.dot_loves } else { [] }
  saved = Saved { ..Saved.of(:dot, helpers.dinner_after(["coffee"])), stage, guess }
  expect saved.replay()?.stage == stage
  expect Saved { ..saved, is_over: true }.replay()
    == if stage == :over { saved.replay() } else { none }
}
