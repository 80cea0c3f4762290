import ./closeness { closeness }
import ./courses { Plan, servings }
import ./rounds { Round }

// The words so far, none of which may be said again.
pub view Trail(plan: Plan, rounds: [Round]) {
  <div class="trails">
    match plan {
      :drinks => <Rounds label="Said so far" rounds={rounds}/>
      :dinner => for serving in servings(rounds) {
        <h3>{serving.course.title}</h3>
        <Rounds label="Said over the {serving.course.name}" rounds={serving.rounds}/>
      }
    }
  </div>
}

view Rounds(label: Str, rounds: [Round]) {
  if rounds.is_empty() { return }
  <ol class="trail" aria-label={label}>
    for at, round in rounds key at {
      <li>
        <span class="yours">{round.yours.shouted()}</span>
        <small>"{closeness(round)}%"</small>
        <span class="theirs">{round.theirs.shouted()}</span>
      </li>
    }
  </ol>
}
