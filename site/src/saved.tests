import ./helpers

test "an evening comes back as it was, sealed word and all" (
  enthusiasms: [Tag; 4],
  picks: [u16; 4],
  leaves: Bool,
) {
  var evening = Evening(collection.all_words, enthusiasms[..])
  for pick in picks {
    word = collection.all_words[Int(pick) % collection.all_words.size]
    if evening.refusal_of(word) is none { evening.say(word) }
  }

  if leaves { evening.leave() }
  expect json.decode<Saved>(json.encode(Saved.of(:otto, evening))).replay() == evening
}

test "an evening that breaks the rules doesn't come back" {
  expect Saved { partner: :dot, enthusiasms: [], said: ["beach", "beach"] }.replay() is none
  expect Saved { partner: :dot, enthusiasms: [], said: ["tiramisu"] }.replay() is none
}

test "an evening outlasts a change to the collection that leaves its rounds as they were" {
  menu = collection.all_words.filter(word => word.name != "yoga")
  var evening = Evening(menu, [:cafe, :waking, :black, :busy])
  for name in ["beach", "ghost"] { evening.say(helpers.word(name)) }
  expect Saved.of(:dot, evening).replay()?.rounds == evening.rounds
}

test "a save from before the date's words were kept still comes back" {
  text = `{"partner":"dot","enthusiasms":["cafe","waking","black","busy"],"said":["beach"]}`
  expect json.decode<Saved>(text).replay()?.rounds == [helpers.round("beach", "coffee")].list()
}
