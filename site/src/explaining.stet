// Why the date said what it did, for when the evening is over.
import ./choosing { choose, is_choice }
import ./courses { last_words }
import ./evening { Evening }
import ./price_list { itemizes }
import ./rounds { Round, was_said }
import ./scoring { Credit, Outlook }
import ./words { Word }

pub data Tally { word: Word, credits: List<Credit>, score: Int }

pub data Explanation {
  // The two words that the links lead to. The first round has none, and nor has a course's first.
  previous: Round?,
  theirs: Tally,
  // The player's word, scored as the date would have scored it, and its place among all the words
  // that could be said. Words with equal scores share a place.
  yours: Tally,
  your_place: Int,
  runner_up: Tally?,
  // What the date would have said with no enthusiasms, if that's a different word.
  untilted: Word?,
}

fn tally(word: Word, outlook: Outlook) -> Tally {
  Tally { word, credits: outlook.credits(word), score: outlook.score(word) }
}

// It's about this word, has just the lines that the word has earned, and they add up to its score.
spec fn accounts_for(tally: Tally, word: Word, outlook: Outlook) -> Bool {
  tally.word == word
    and itemizes(tally.credits, word, outlook, _ => true)
    and tally.score == tally.credits.sum(credit => credit.points)
    and tally.score == outlook.score(word)
}

pub fn explain(evening: Evening, at: Int) -> Explanation {
  require 0 <= at < evening.rounds.size
  spec said = evening.rounds[at]
  spec before = Outlook {
    enthusiasms: evening.enthusiasms,
    earlier: evening.rounds[..at],
    course: said.course,
  }

  // Each side is about the word that was said, and the links lead to the round before.
  claim accounts_for(result.theirs, said.theirs, before)
  claim accounts_for(result.yours, said.yours, before)
  spec is_opening = at == 0 or evening.rounds[at - 1].course != said.course
  claim result.previous == if is_opening { none } else { some(evening.rounds[at - 1]) }

  // The napkin's notes are worked out from these same lines.
  claim result.theirs.credits == evening.outlook_before(at).credits(said.theirs)

  // No word that the date could have said beats its total.
  claim every rival in evening.menu {
    was_said(rival, before.earlier)
      or before.credits(rival).sum(credit => credit.points) <= result.theirs.score
  }

  claim result.yours.score <= result.theirs.score
  claim result.your_place
    == 1 + evening.menu.count(
      rival => not was_said(rival, before.earlier) and before.score(rival) > result.yours.score
    )

  // The runner-up is the best of the rest, and there's one unless no other word was left.
  claim if result.runner_up is some(second) {
    accounts_for(second, second.word, before)
      and second.word != said.theirs
      and evening.menu.has(second.word)
      and not was_said(second.word, before.earlier)
  }

  claim every rival in evening.menu {
    rival == said.theirs
      or was_said(rival, before.earlier)
      or (result.runner_up is some(second) and before.score(rival) <= second.score)
  }

  // After the first round, a date with no enthusiasms says `untilted`, or else the same word.
  claim result.untilted != said.theirs
  claim if at == 0 {
    result.untilted is none
  } else {
    is_choice(result.untilted else said.theirs, evening.menu, Outlook { ..before, enthusiasms: [] })
  }

  round = evening.rounds[at]
  outlook = evening.outlook_before(at)
  yours = tally(round.yours, outlook)
  rivals = evening.menu.filter(word => word != round.theirs)
  Explanation {
    previous: last_words(round.course, outlook.earlier),
    theirs: tally(round.theirs, outlook),
    your_place: 1 + count_above(yours.score, evening.menu, outlook),
    yours,
    runner_up: choose(rivals, outlook).map(word => tally(word, outlook)),
    untilted: untilted(round.theirs, evening.menu, outlook),
  }
}

fn count_above(score: Int, menu: [Word], outlook: Outlook) -> Size {
  menu.count(word => not was_said(word, outlook.earlier) and outlook.score(word) > score)
}

// In the first round there's nothing but enthusiasms to go on, so the question doesn't arise.
fn untilted(chosen: Word, menu: [Word], outlook: Outlook) -> Word? {
  if outlook.earlier.is_empty() { return none }
  word = try choose(menu, Outlook { ..outlook, enthusiasms: [] })
  if word == chosen { none } else { word }
}
