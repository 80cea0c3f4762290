// How the date picks a word.
import ./rounds { Round, was_said }
import ./scoring { Outlook }
import ./words { Word }

// The word is on the menu and hasn't been said, and no other such word scores more.
pub spec fn is_best(word: Word, menu: [Word], outlook: Outlook) -> Bool {
  menu.has(word) and not was_said(word, outlook.earlier) and every rival in menu {
    was_said(rival, outlook.earlier) or outlook.score(rival) <= outlook.score(word)
  }
}

// A tie goes to the word that's first on the menu.
pub fn choose(menu: [Word], outlook: Outlook) -> Word? {
  claim if result is some(word) { is_best(word, menu, outlook) }
  claim (result is none) == every word in menu { was_said(word, outlook.earlier) }

  unsaid(menu, outlook.earlier).max_by(word => outlook.score(word))
}

pub fn unsaid(menu: [Word], rounds: [Round]) -> List<Word> {
  menu.filter(word => not was_said(word, rounds))
}
