// The bill, which has a receipt for each round, itemized by tag.
import ./courses { Serving, servings }
import ./evening { Evening }
import ./explaining { Explanation, Tally, explain }
import ./napkin { KeepNapkin, Napkin }
import ./rounds { Round }
import ./scoring { Reason, Side }

pub view Bill(evening: Evening, name: Str) {
  <section id="bill" aria-label="The bill">
    <h2>
      if evening.plan == :dinner { "Course by course" } else { "The bill, please" }
    </h2>
    <p class="confession">
      "All evening, {name} was secretly fond of"
      for tag in evening.enthusiasms { " " <b>{tag.name}</b> }
    </p>
    <p class="method">
      "Each round, {name} scored every unsaid word by its tags, and sealed the highest."
    </p>
    match evening.plan {
      :drinks => <Receipts evening={evening} start={0} count={evening.rounds.size} name={name}/>
      :dinner => for serving in servings(evening.rounds) {
        <CourseReceipts evening={evening} serving={serving} name={name}/>
      }
    }
  </section>
}

view CourseReceipts(evening: Evening, serving: Serving, name: Str) {
  <h3 class="course-title">{serving.course.title}</h3>
  <div class="course course-{serving.course.name}">
    <div class="keepsake">
      <Napkin course={serving.course} rounds={serving.rounds} finished={evening} name={name}/>
      <KeepNapkin course={serving.course}/>
    </div>
    <Receipts evening={evening} start={serving.start} count={serving.rounds.size} name={name}/>
  </div>
}

view Receipts(evening: Evening, start: Size, count: Size, name: Str) {
  <ol class="receipts">
    for at in start..start + count {
      <Receipt number={at - start + 1} name={name} explanation={explain(evening, at)}/>
    }
  </ol>
}

view Receipt(number: Int, name: Str, explanation: Explanation) {
  live previous = explanation.previous
  live theirs = explanation.theirs
  live yours = explanation.yours

  <li class="receipt torn-paper light">
    <p class="occasion">
      "Round {number} · "
      if @previous is some(round) {
        "{round.yours.shouted()} + {round.theirs.shouted()}"
      } else {
        "breaking the ice"
      }
    </p>
    <h3 class="theirs">"{@theirs.word.picture} {@theirs.word.shouted()}"</h3>
    <Items tally={@theirs} name={name} previous={@previous}/>
    if explanation.runner_up is some(rival) {
      <p class="footnote">
        if rival.score == @theirs.score {
          "{rival.word.shouted()} also scored {rival.score}, but comes later in the alphabet."
        } else {
          "Runner-up: {rival.word.shouted()}, with {rival.score}."
        }
      </p>
    }
    if explanation.untilted is some(word) {
      <p class="footnote">"With no enthusiasms, {name} would have said {word.shouted()}."</p>
    }
    if @yours.word == @theirs.word {
      <p class="stamp">"You said it too"</p>
    } else {
      <details>
        <summary class="yours">
          "Your {@yours.word.shouted()}: {@yours.score}, ranked #{explanation.your_place}"
        </summary>
        <Items tally={@yours} name={name} previous={@previous}/>
      </details>
    }
  </li>
}

view Items(tally: Tally, name: Str, previous: Round?) {
  <ul class="items">
    for at, credit in tally.credits key at {
      <li class.secret={credit.reason == :enthusiasm}>
        <b>{credit.tag.name}</b>
        <span>{wording(credit.reason, name, previous)}</span>
        <b>"{credit.points}"</b>
      </li>
    }
    <li class="total"><b>"Total"</b><b>"{tally.score}"</b></li>
  </ul>
}

fn wording(reason: Reason, name: Str, previous: Round?) -> Text {
  match reason {
    :best_link(side) => "best link to {last_word(side, previous)}"
    :link(side) => "link to {last_word(side, previous)}"
    :enthusiasm => "{name} loves it"
    :hunch(mentions) => "in {mentions} of your words"
  }
}

fn last_word(side: Side, previous: Round?) -> Text {
  round = previous else panic("the first round has no links")
  if side == :yours { round.yours.shouted() } else { round.theirs.shouted() }
}
