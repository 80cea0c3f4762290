// The card on which the player works out what their date loves.
import ./courses { servings }
import ./guessing { of_kind, still_to_guess }
import ./hearts { guess_hearts, hearts_so_far }
import ./referee
import ./rounds { Round }
import ./tags { Kind, Tag, tags_of }
import ./tonight

pub view GuessCard() {
  var has_tried = false

  live guess = referee.seen.guess
  live name = referee.seen.partner.title

  <section class="guess-card framed-card light" aria-label="The guess">
    <h2>"What does {@name} love?"</h2>
    <p class="intro">
      "You have {hearts_so_far(referee.seen.rounds).with_noun("heart", "hearts")} so far, and each "
      "right guess earns {guess_hearts}. The tags of {@name}'s words are below, and a course's "
      "first word is the best clue."
    </p>
    <div class="answers">
      for kind in Kind.all {
        <label>
          <span>{kind.name}</span>
          <select
            value={of_kind(@guess, kind)}
            on.change={if value is some(tag) { referee.pick(tag) }}
          >
            <option value="" disabled>"Choose…"</option>
            for tag in tags_of(kind).sorted_by(tag => tag.name) {
              <option value={tag.name}>{tag.name}</option>
            }
          </select>
        </label>
      }
      if @has_tried and still_to_guess(@guess) is some(kind) {
        <p class="complaint" role="alert">"Choose a {kind.name} first."</p>
      }
      <button
        class="primary"
        on.click={
          @has_tried = true
          tonight.hand_in()
        }
      >
        "Hand in my guess"
      </button>
    </div>
    for serving in servings(referee.seen.rounds) {
      <h3>{serving.course.title}</h3>
      <ol class="clues">
        for at, round in serving.rounds key at { <Clue round={round} guess={@guess}/> }
      </ol>
    }
  </section>
}

view Clue(round: Round, guess: [Tag]) {
  <li>
    <p class="said">
      <span class="yours">{round.yours.shouted()}</span>
      <b class="theirs">{round.theirs.shouted()}</b>
    </p>
    <p class="clue-tags">
      for tag in round.theirs.tags {
        <span class.guessed={guess.has(tag)}>{tag.name}</span> " "
      }
    </p>
  </li>
}
