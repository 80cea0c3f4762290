// The card on which the player works out what to say next.
import random
import ./browsing { idea_count, ideas, tagged }
import ./choosing { unsaid }
import ./collection { all_words }
import ./pickers { TagButtons, WordButtons }
import ./plan_choice { PlanChoice }
import ./referee
import ./rounds { Round }
import ./scoreboard { Scoreboard }
import ./tags { Tag }
import ./tonight
import ./waiter { Waiter }
import ./whole_menu { WholeMenu }
import ./word_form { WordForm }
import ./words { Word }

pub view MenuCard() {
  var chosen_tags = List<Tag>()
  var shuffle = Random.below(1_000_000)
  var is_browsing = false

  live rounds = referee.seen.rounds
  live course = referee.seen.course()
  live last = referee.seen.last()
  live offered = if not @chosen_tags.is_empty() {
    tagged(all_words, @rounds, @chosen_tags)
  } else if @last is none {
    random_words(@shuffle, @rounds)
  } else {
    ideas(all_words, @rounds, course: @course)
  }

  task forget_tags {
    restart on @rounds

    @chosen_tags = []
  }

  fn pick(word: Word) {
    @is_browsing = false
    tonight.set_draft(word.name)
    Window.focus("say")
  }

  <section class="menu-card framed-card light" aria-label="Your turn">
    if @rounds.is_empty() { <PlanChoice/> }
    <p class="eyebrow">
      if @course is some(course) { "{course.title} · " }
      "Round {referee.seen.course_rounds().size + 1}"
    </p>
    if @course is some(course) { <Scoreboard course={course}/> }
    if @last is some(last) {
      <LastWords last={last} chosen={edit @chosen_tags}/>
    } else if @rounds.is_empty() {
      <Opening/>
    } else {
      <FreshStart/>
    }
    <WordForm/>
    <DraftTags word={tonight.drafted_word} last={@last}/>
    <header>
      if @chosen_tags.is_empty() {
        <h3>"A few ideas"</h3>
      } else {
        <h3>"Tagged {@chosen_tags.map(tag => tag.name).join(" + ")}"</h3>
        <button class="link" on.click={@chosen_tags = []}>"Back to ideas"</button>
      }
      <button class="link" on.click={@is_browsing = true}>"See the whole menu"</button>
    </header>
    <div class="offered">
      if @chosen_tags.is_empty() and not referee.seen.shows_ideas() {
        <Waiter/>
      } else {
        <WordButtons
          words={@offered}
          last={@last}
          picked={tonight.drafted_word}
          on.pick={pick(value)}
        />
      }
    </div>
    if @is_browsing {
      <WholeMenu
        rounds={@rounds}
        last={@last}
        on.pick={pick(value)}
        on.close={@is_browsing = false}
      />
    }
  </section>
}

fn random_words(seed: Int, rounds: [Round]) -> List<Word> {
  var generator = random.new(seed)
  generator.sample(unsaid(all_words, rounds), idea_count).sorted_by(word => word.name)
}

view Opening() {
  <h2>"Break the ice with any word."</h2>
  <p class="intro">
    "You and {referee.seen.partner.title} each say a word at the same moment. Then you both look for one "
    <em>"between"</em>
    " those two, and again, until you blurt out the same thing."
  </p>
}

view FreshStart() {
  <h2>"Start afresh with any unsaid word."</h2>
  <p class="intro">
    "There's nothing to look between yet. {referee.seen.partner.title} is going by what they love, "
    "and by what you seem to."
  </p>
}

view LastWords(last: Round, edit chosen: List<Tag>) {
  <h2>
    "What's between " <span class="yours">{last.yours.shouted()}</span>
    " and " <span class="theirs">{last.theirs.shouted()}</span> "?"
  </h2>
  <div class="last-words">
    <div class="yours">
      <TagButtons label="Tags of {last.yours.name}" tags={last.yours.tags} chosen={edit @chosen}/>
    </div>
    <div class="theirs">
      <TagButtons label="Tags of {last.theirs.name}" tags={last.theirs.tags} chosen={edit @chosen}/>
    </div>
  </div>
}

// The tags of the word in the field, marked by which of the last two words share them.
view DraftTags(word: Word?, last: Round?) {
  <p class="draft-tags">
    if word is some(drafted) {
      for tag in drafted.tags {
        is_yours = last is some(round) and round.yours.has(tag)
        is_theirs = last is some(round) and round.theirs.has(tag)
        <span class.linked={is_yours or is_theirs}>
          if is_yours { <span class="yours">"●"</span> }
          if is_theirs { <span class="theirs">"◆"</span> }
          {tag.name}
        </span>
      }
    } else if last is some(round) {
      <span><span class="yours">"●"</span> "shares a tag with {round.yours.name},"</span>
      <span><span class="theirs">"◆"</span> "with {round.theirs.name}."</span>
      <span>"Press a tag to browse."</span>
    } else {
      "{referee.seen.partner.title} has already chosen. It's in the envelope."
    }
  </p>
}
