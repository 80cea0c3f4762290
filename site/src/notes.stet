// The one word of explanation that the date jots on the napkin, by each of their words.
import ./evening { Evening }
import ./explaining { explain }
import ./rounds { Round }
import ./scoring { Credit }
import ./tags { Tag }

pub data Note { tag: Tag, is_loved: Bool }

spec fn subtotal(tag: Tag, receipt: [Credit]) -> Int {
  receipt.filter(line => line.tag == tag).sum(line => line.points)
}

// Of the receipt's tags, none adds up to more, and none that ties is earlier in the alphabet.
spec fn earned_the_most(tag: Tag, receipt: [Credit]) -> Bool {
  receipt.any(line => line.tag == tag) and every line in receipt {
    subtotal(line.tag, receipt) < subtotal(tag, receipt)
      or (subtotal(line.tag, receipt) == subtotal(tag, receipt) and tag.name <= line.tag.name)
  }
}

fn top_earner(credits: [Credit]) -> Tag? {
  claim if result is some(tag) { earned_the_most(tag, credits) } else { credits.is_empty() }

  credits.min_by(credit => (-earned_by(credit.tag, credits), credit.tag.name))?.tag
}

fn earned_by(tag: Tag, credits: [Credit]) -> Int {
  claim result == subtotal(tag, credits)

  credits.sum(credit => if credit.tag == tag { credit.points } else { 0 })
}

fn note_at(evening: Evening, at: Int) -> Note? {
  require 0 <= at < evening.rounds.size

  // A note agrees with the receipt that the bill is given, and a word that earned nothing has none.
  spec receipt = explain(evening, at).theirs
  claim (result is none) == (receipt.score == 0)
  claim if result is some(note) {
    earned_the_most(note.tag, receipt.credits)
      and note.is_loved == evening.enthusiasms.has(note.tag)
  }

  // It never names a tag that the word hasn't got, or differs from the receipt on what's loved.
  claim if result is some(note) {
    evening.rounds[at].theirs.tags.has(note.tag)
      and note.is_loved
        == receipt.credits.has(Credit { tag: note.tag, reason: :enthusiasm, points: 3 })
  }

  credits = evening.outlook_before(at).credits(evening.rounds[at].theirs)
  prove every credit in credits { credit.points > 0 }
  tag = try top_earner(credits)
  Note { tag, is_loved: evening.enthusiasms.has(tag) }
}

// The note on the date's word in this round. No word comes back, so a round has only one place.
pub fn note_on(round: Round, evening: Evening) -> Note? {
  claim every at, played in evening.rounds {
    if played == round { result == note_at(evening, at) }
  }

  place = evening.rounds.find(round) else panic("a napkin's rounds are from its own evening")
  note_at(evening, place)
}
