// Why the date said what it did, for when the evening is over.
import ./choosing { choose }
import ./evening { Evening }
import ./rounds { was_said }
import ./scoring { Credit, Outlook }
import ./words { Word }

pub data Tally { word: Word, credits: List<Credit>, score: Int }

pub data Explanation {
  theirs: Tally,
  // The player's word, scored as the date would have scored it, and its place among all the words
  // that could be said. Words with equal scores share a place.
  yours: Tally,
  your_place: Int,
  runner_up: Tally?,
  // What the date would have said with no enthusiasms, if that's a different word.
  untilted: Word?,
}

fn tally(word: Word, outlook: Outlook) -> Tally {
  Tally { word, credits: outlook.credits(word), score: outlook.score(word) }
}

pub fn explain(evening: Evening, at: Int) -> Explanation {
  require 0 <= at < evening.rounds.size
  spec before = evening.outlook_before(at)

  // It's about the word that was said, and lists the credits that it was chosen by.
  claim result.theirs.word == evening.rounds[at].theirs
  claim result.theirs.credits == before.credits(result.theirs.word)
  claim result.theirs.score == result.theirs.credits.sum(credit => credit.points)

  // No word that the date could have said beats that total.
  claim every rival in evening.menu {
    was_said(rival, evening.rounds[..at]) or before.score(rival) <= result.theirs.score
  }

  claim result.yours.score <= result.theirs.score

  round = evening.rounds[at]
  outlook = evening.outlook_before(at)
  yours = tally(round.yours, outlook)
  rivals = evening.menu.filter(word => word != round.theirs)
  Explanation {
    theirs: tally(round.theirs, outlook),
    your_place: 1 + count_above(yours.score, evening.menu, outlook),
    yours,
    runner_up: choose(rivals, outlook).map(word => tally(word, outlook)),
    untilted: untilted(round.theirs, evening.menu, outlook),
  }
}

fn count_above(score: Int, menu: [Word], outlook: Outlook) -> Size {
  menu.count(word => not was_said(word, outlook.earlier) and outlook.score(word) > score)
}

// In the first round there's nothing but enthusiasms to go on, so the question doesn't arise.
fn untilted(chosen: Word, menu: [Word], outlook: Outlook) -> Word? {
  if outlook.earlier.is_empty() { return none }
  word = try choose(menu, Outlook { ..outlook, enthusiasms: [] })
  if word == chosen { none } else { word }
}
