// The one word of explanation that the date jots on the napkin, by each of their words.
import ./evening { Evening }
import ./rounds { Round }
import ./scoring { Credit }
import ./tags { Tag }

pub data Note { tag: Tag, is_loved: Bool }

// The tag whose lines add up to the most, and of those that tie, the first in the alphabet.
fn top_earner(credits: [Credit]) -> Tag? {
  credits.min_by(credit => (-earned_by(credit.tag, credits), credit.tag.name))?.tag
}

fn earned_by(tag: Tag, credits: [Credit]) -> Int {
  credits.sum(credit => if credit.tag == tag { credit.points } else { 0 })
}

// The note on the date's word in this round, or none if that word earned nothing.
pub fn note_on(round: Round, evening: Evening) -> Note? {
  at = evening.rounds.find(round) else panic("a napkin's rounds are from its own evening")
  tag = try top_earner(evening.outlook_before(at).credits(round.theirs))
  Note { tag, is_loved: evening.enthusiasms.has(tag) }
}
