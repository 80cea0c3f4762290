// The page's state: who's across the table, how the evening is going, and what's being typed.
import storage
import widgets/dialog
import ./collection { all_words }
import ./evening { Evening, Refusal }
import ./lookup { find_word }
import ./partners { random_enthusiasms, random_partner }
import ./saved { Saved }
import ./words { Word }

const beat = 400ms

// Each tab has a date of its own, so two tabs can't talk over each other.
live saved = storage.slot<Saved?>("evening", none, area: :tab)

pub var partner = @saved.value?.partner else random_partner()
pub var evening = @saved.value?.replay() else new_evening()
pub var draft = ""
pub var complaint: Text? = none

// The number that the two of them are counting aloud, just before they speak.
pub var countdown: Int? = none

pub live drafted_word = find_word(all_words, @draft)

task save {
  restart on @partner, @evening

  @saved.set(Saved.of(@partner, @evening))
}

fn new_evening() -> Evening { Evening(all_words, random_enthusiasms()) }

pub fn set_draft(text: Str) {
  if @countdown is not none { return }
  @draft = text
  @complaint = none
}

fn excuse(refusal: Refusal, word: Word) -> Text {
  match refusal {
    :already_said => "{word.shouted()} has already been said. Think of something new."
    :not_on_the_menu => "{word.shouted()} isn't on tonight's menu."
    :evening_is_over => "The evening is over."
  }
}

// Returns the word in the field if it may be said, and otherwise tells the player what's wrong.
fn check_draft() -> Word? {
  word = copy @drafted_word else {
    @complaint = if @draft.is_blank() {
      "Pick a word first."
    } else {
      "That isn't on tonight's menu. Try another word, or pick one below."
    }

    return none
  }

  @complaint = @evening.refusal_of(word).map(refusal => excuse(refusal, word))
  if @complaint is none { word } else { none }
}

pub action speak() {
  skip if running

  word = check_draft() else return

  // On a phone the table may be off the screen, and the smile would be missed.
  Window.scroll_into_view("scene")
  for count in [3, 2, 1] {
    @countdown = count
    await sleep(beat)
  }

  @countdown = none
  @draft = ""
  @evening.say(word) catch refusal { @complaint = excuse(refusal, word) }
}

pub action ask_to_leave() {
  skip if running

  is_sure = await dialog.confirm(
    "Call it a night?",
    detail: "You'll get the napkin and the bill, but no match.",
    accept: "Get the bill",
    decline: "Stay",
  )
  if not is_sure { return }
  @evening.leave()
  Window.focus("turn")
}

pub fn meet_someone_new() {
  @partner = @partner.next()
  @evening = new_evening()
  set_draft("")
  Window.scroll_into_view("scene")
}
