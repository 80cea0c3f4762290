import ./helpers { round, word }

test "a word earns points for links to both last words, and for enthusiasms" {
  outlook = Outlook { enthusiasms: [:brown, :space], earlier: [round("beach", "coffee")] }
  expect outlook.credits(word("coconut")) == [
    Credit { tag: :seaside, reason: :best_link(:yours), points: 12 },
    Credit { tag: :tropics, reason: :link(:yours), points: 4 },
    Credit { tag: :lazy, reason: :link(:yours), points: 3 },
    Credit { tag: :drinking, reason: :best_link(:theirs), points: 12 },
    Credit { tag: :brown, reason: :link(:theirs), points: 2 },
    Credit { tag: :brown, reason: :enthusiasm, points: 3 },
  ]
  expect outlook.score(word("coconut")) == 36
}

test "a mood is a better link than a color, though it's listed later" {
  outlook = Outlook { enthusiasms: [], earlier: [round("cabin", "tractor")] }
  expect outlook.credits(word("bread")) == [
    Credit { tag: :brown, reason: :link(:yours), points: 2 },
    Credit { tag: :cozy, reason: :best_link(:yours), points: 9 },
    Credit { tag: :farm, reason: :best_link(:theirs), points: 12 },
  ]
}

test "a word that reaches only one side gets nothing extra" {
  outlook = Outlook { enthusiasms: [], earlier: [round("cabin", "rocket")] }
  expect outlook.score(word("bread")) == 2 + 3
}

test "only enthusiasms count in the first round" {
  outlook = Outlook { enthusiasms: [:cafe, :cozy, :pink], earlier: [] }
  expect outlook.score(word("coffee")) == 6
  expect outlook.score(word("beach")) == 0
}

test "a taste is learned gradually, from the player's words alone, and up to a limit" {
  var outlook = Outlook { enthusiasms: [], earlier: [] }
  var points = List<Int>()
  for name in ["ghost", "bat", "spider", "shark", "cave", "clown"] {
    outlook.earlier.push(round(name, "snake"))
    points.push(outlook.hunch(:spooky).points)
  }

  expect points == [0, 1, 2, 3, 4, 4]
  expect outlook.hunches(word("scorpion")) == [
    Credit { tag: :hunting, reason: :hunch(3), points: 2 },
    Credit { tag: :black, reason: :hunch(3), points: 2 },
    Credit { tag: :spooky, reason: :hunch(6), points: 4 },
  ]
}
