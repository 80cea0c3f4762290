import ./collection
import ./rounds { Round }
import ./words { Word }

pub fn word(name: Str) -> Word { collection.named(name) else panic("{name} isn't a word") }

pub fn round(yours: Str, theirs: Str) -> Round {
  Round { yours: word(yours), theirs: word(theirs) }
}
