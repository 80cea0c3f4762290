import ./closeness { closeness }
import ./courses { Course, rounds_in }
import ./rounds { Round }

// The words so far, none of which may be said again.
pub view Trail(rounds: [Round]) {
  <div class="trails">
    <Rounds label="Said so far" rounds={rounds_in(none, rounds)}/>
    for course in Course.all {
      served = rounds_in(course, rounds)
      if not served.is_empty() { <h3>{course.title}</h3> }
      <Rounds label="Said over the {course.name}" rounds={served}/>
    }
  </div>
}

view Rounds(label: Str, rounds: [Round]) {
  if rounds.is_empty() { return }
  <ol class="trail" aria-label={label}>
    for at, round in rounds key at {
      <li>
        <span class="yours">{round.yours.shouted()}</span>
        <small>"{closeness(round)}%"</small>
        <span class="theirs">{round.theirs.shouted()}</span>
      </li>
    }
  </ol>
}
