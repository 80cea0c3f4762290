// Help for a player who's looking for a word. None of it is told the date's enthusiasms or the
// sealed word.
import ./choosing { unsaid }
import ./courses { Course }
import ./rounds { Round, was_said }
import ./scoring { Outlook }
import ./tags { Tag }
import ./words { Word }

pub const idea_count = 12

// The words that a date with no enthusiasms would score highest. They're in alphabetical order, so
// the favorite doesn't stand out.
pub fn ideas(menu: [Word], rounds: [Round], course: Course? = none) -> List<Word> {
  claim every word in result { menu.has(word) and not was_said(word, rounds) }

  outlook = Outlook { enthusiasms: [], earlier: rounds, course }
  var best = unsaid(menu, rounds).sorted_by(word => -outlook.score(word))
  best.truncate(idea_count)
  best.sort_by(word => word.name)
  best
}

// The words that have all of these tags and may still be said.
pub fn tagged(menu: [Word], rounds: [Round], tags: [Tag]) -> List<Word> {
  claim every word: Word {
    result.has(word)
      == (menu.has(word)
        and not was_said(word, rounds)
        and every tag in tags { word.tags.has(tag) })
  }

  unsaid(menu, rounds).filter(word => tags.all(tag => word.has(tag)))
}

pub fn toggle(edit tags: List<Tag>, tag: Tag) {
  if tags.has(tag) { tags.retain(other => other != tag) } else { tags.push(tag) }
}
