import ./collection
import ./evening { Evening }
import ./rounds { Round }
import ./tags { Tag }
import ./words { Word }

pub fn word(name: Str) -> Word { collection.named(name) else panic("{name} isn't a word") }

pub fn round(yours: Str, theirs: Str) -> Round {
  Round { yours: word(yours), theirs: word(theirs) }
}

// Most tests meet Dot, who opens with COFFEE.
pub const dot_loves: List<Tag> = [:cafe, :waking, :black, :busy]

pub fn drinks_after(
  names: [Text],
  enthusiasms: List<Tag> = dot_loves,
  menu: List<Word> = collection.all_words,
) -> Evening {
  play(Evening(menu, enthusiasms), names, [])
}

pub fn dinner_after(names: [Text], waiter_at: List<Int> = []) -> Evening {
  play(Evening(collection.all_words, dot_loves, plan: :dinner), names, waiter_at)
}

// This moves on from each napkin that has a word after it, and asks the waiter in the rounds at
// these positions.
fn play(take evening: Evening, names: [Text], waiter_at: [Int]) -> Evening {
  for at, name in names {
    evening.move_on()
    if waiter_at.has(at) { evening.ask_waiter() }
    evening.say(word(name))
  }

  evening
}

// Against Dot, these match in the starter's second round and the main's third, and miss all through
// dessert.
pub const three_courses: List<Text> = [
  "beach", "pancake", "moon", "owl", "chess", "cat", "dog", "horse", "cow", "pig", "sheep",
]

// These match in the starter's last round.
pub const slow_starter: List<Text> = ["beach", "honey", "lion", "sun", "trumpet", "bell"]

// These all miss at drinks.
pub const fourteen_misses: List<Text> =
  slow_starter[..5] + ["crown", "dog", "cat", "horse", "cow", "pig", "sheep", "moon", "owl"]

// The player dodges a match for as long as there's another word to say.
pub fn longest_evening() -> Evening {
  var evening = drinks_after([])
  while not evening.is_over() {
    for word in collection.all_words.filter(word => evening.refusal_of(word) is none).reversed() {
      var attempt = copy evening
      attempt.say(word)
      if not attempt.is_matched() or evening.rounds.size * 2 + 1 == collection.all_words.size {
        evening = attempt
        break
      }
    }
  }

  evening
}
