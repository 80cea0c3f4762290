// What's kept of an evening across a reload. The date's words aren't stored. They come out the
// same when the player's are said again, so nothing in storage can get around the rules.
import json { Json }
import ./collection
import ./evening { Evening }
import ./partners { Partner }
import ./tags { Tag }

pub data Saved {
  partner: Partner,
  enthusiasms: List<Tag>,
  said: List<Text> = [],
  is_over: Bool = false,
}

pub Saved is Json

pub fn Saved.of(partner: Partner, evening: Evening) -> Saved {
  Saved {
    partner,
    enthusiasms: evening.enthusiasms,
    said: evening.rounds.map(round => round.yours.name),
    is_over: evening.is_over(),
  }
}

// This is none if the words can't have been said in that order.
pub fn Saved.replay(self) -> Evening? {
  var evening = Evening(collection.all_words, @enthusiasms)
  for name in @said {
    evening.say(try collection.named(name)) catch _ { return none }
  }

  if @is_over { evening.leave() }
  evening
}
