// Holds the evening that's being played. This is the only file with state that can see the
// enthusiasms or work out the sealed word, so keep it small.
import storage
import ./collection { all_words }
import ./evening { Evening, Refusal }
import ./partners { random_enthusiasms, random_partner }
import ./saved { Saved }
import ./seen { Seen }
import ./words { Word }

// Each tab has a date of its own, so two tabs can't talk over each other.
live saved = storage.slot<Saved?>("evening", none, area: :tab)

var partner = @saved.value?.partner else random_partner()
var evening = @saved.value?.replay() else new_evening()

pub live seen = Seen.of(@partner, @evening)

task save {
  restart on @partner, @evening

  @saved.set(Saved.of(@partner, @evening))
}

fn new_evening() -> Evening { Evening(all_words, random_enthusiasms()) }

pub fn refusal_of(word: Word) -> Refusal? { @evening.refusal_of(word) }

pub fn say(word: Word) { @evening.say(word) }

pub fn leave() { @evening.leave() }

pub fn meet_someone_new() {
  @partner = @partner.next()
  @evening = new_evening()
}
