// The player's turn: what's being typed, the count before it's said, and coming and going.
import widgets/dialog
import ./collection { all_words }
import ./evening { Refusal }
import ./lookup { begins, begun_word, find_word }
import ./referee
import ./rounds { Round, was_said }
import ./words { Word }

const beat = 400ms
const no_such_word = "That isn't on tonight's menu. Try another word, or pick one below."

pub var draft = ""
pub var complaint: Text? = none

// The number that the two of them are counting aloud, just before they speak.
pub var countdown: Int? = none

pub live is_counting = @countdown is not none
pub live drafted_word = find_word(all_words, @draft)

pub fn set_draft(text: Str) {
  if @is_counting { return }
  @draft = text
  @complaint = none
}

fn excuse(refusal: Refusal, word: Word) -> Text {
  claim result != no_such_word

  match refusal {
    :already_said => "{word.shouted()} has already been said. Think of something new."
    :not_on_the_menu => "{word.shouted()} isn't on tonight's menu."
    :not_talking => "This isn't the moment for a word."
    :evening_is_over => "The evening is over."
  }
}

// The answer to text that names no word.
fn why_no_word(text: Str, rounds: [Round]) -> Text {
  claim if result == no_such_word { not all_words.any(word => begins(text, word)) }

  if text.is_blank() { return "Pick a word first." }
  word = begun_word(all_words, text, rounds) else return no_such_word
  if was_said(word, rounds) { return excuse(:already_said, word) }
  "That isn't a whole word on tonight's menu. Did you mean {word.shouted()}?"
}

// Returns the word in the field if it may be said, and otherwise tells the player what's wrong.
fn check_draft() -> Word? {
  spec in_field = find_word(all_words, old @draft)
  claim if result is some(word) { in_field == word }

  // Only the referee can turn down a word from the collection.
  claim if result is none and in_field is some(word) {
    referee.refusal_of(word: word) returned some(_)
  }

  // Nobody is told that there's no such word if they've typed one, or begun to.
  claim if @complaint == no_such_word {
    in_field is none and not all_words.any(word => begins(old @draft, word))
  }

  word = find_word(all_words, @draft) else {
    @complaint = why_no_word(@draft, referee.seen.rounds)
    return none
  }

  @complaint = referee.refusal_of(word).map(refusal => excuse(refusal, word))
  if @complaint is none { word } else { none }
}

pub action speak() {
  skip if running

  word = check_draft() else return
  before = referee.snapshot()

  // On a phone the table may be off the screen, and the smile would be missed.
  Window.scroll_into_view("scene")
  for count in [3, 2, 1] {
    @countdown = count
    await sleep(beat)
  }

  @countdown = none

  // If the page was left during the count, the word may be for a round that's been played since.
  if referee.snapshot() != before { return }
  @draft = ""
  referee.say(word) catch refusal { @complaint = excuse(refusal, word) }
}

pub action ask_to_leave() {
  skip if running

  (detail, accept) = match referee.seen.plan {
    :drinks => ("You'll get the napkin and the bill, but no match.", "Get the bill")
    :dinner =>
      ("Finished courses keep their hearts, and you still get to guess.", "Go to the guess")
  }

  asked_about = referee.snapshot()
  is_sure =
    await dialog.confirm("Call it a night?", detail: detail, accept: accept, decline: "Stay")
  if not is_sure { return }
  referee.leave(asked_about)
  Window.focus("turn")

  // The focus alone may scroll to the middle of a long napkin or card, and what comes next is at
  // its top.
  Window.scroll_to("turn")
}

// The Back button can bring back an open question, about an evening that has moved on since.
task withdraw_question {
  restart on referee.snapshot()

  ask_to_leave.stop()
}

pub fn move_on() {
  referee.move_on()
  Window.scroll_into_view("scene")
}

pub fn hand_in() {
  referee.hand_in()
  if referee.seen.is_over() { Window.scroll_into_view("scene") }
}

pub fn meet_someone_new() {
  referee.meet_someone_new()
  set_draft("")
  Window.scroll_into_view("scene")
}
