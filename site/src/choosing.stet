// How the date picks a word.
import ./rounds { Round, was_said }
import ./scoring { Outlook }
import ./words { Word }

// The word is on the menu and hasn't been said, and no other such word scores more.
pub spec fn is_best(word: Word, menu: [Word], outlook: Outlook) -> Bool {
  menu.has(word) and not was_said(word, outlook.earlier) and every rival in menu {
    was_said(rival, outlook.earlier) or outlook.score(rival) <= outlook.score(word)
  }
}

// Every unsaid word that comes before this one on the menu scores less.
pub spec fn wins_ties(word: Word, menu: [Word], outlook: Outlook) -> Bool {
  any place, listed in menu {
    listed == word and every earlier in 0..place {
      was_said(menu[earlier], outlook.earlier) or outlook.score(menu[earlier]) < outlook.score(word)
    }
  }
}

pub spec fn is_choice(word: Word, menu: [Word], outlook: Outlook) -> Bool {
  is_best(word, menu, outlook) and wins_ties(word, menu, outlook)
}

// The rules leave the date no freedom, and so no way to lean toward or away from the player's word.
pub proof fn has_one_choice(one: Word, other: Word, menu: [Word], outlook: Outlook) {
  require is_choice(one, menu, outlook) and is_choice(other, menu, outlook)
  claim one == other
}

pub fn choose(menu: [Word], outlook: Outlook) -> Word? {
  claim if result is some(word) { is_choice(word, menu, outlook) }
  claim (result is none) == every word in menu { was_said(word, outlook.earlier) }

  unsaid(menu, outlook.earlier).max_by(word => outlook.score(word))
}

pub fn unsaid(menu: [Word], rounds: [Round]) -> List<Word> {
  menu.filter(word => not was_said(word, rounds))
}
