// How dinner is going.
import ./courses { Course, misses_in, most_misses }
import ./hearts { at_stake, hearts_so_far, reckon }
import ./referee

pub view Scoreboard(course: Course) {
  live rounds = referee.seen.rounds

  <dl class="scoreboard" aria-live="polite">
    <div><dt>"Rounds left"</dt><dd>"{most_misses - misses_in(course, @rounds)}"</dd></div>
    <div>
      <dt>"A match earns"</dt>
      <dd class="hearts">"{at_stake(course, @rounds, referee.seen.has_waiter)}"</dd>
    </div>
    <div><dt>"Hearts so far"</dt><dd class="hearts">"{hearts_so_far(@rounds)}"</dd></div>
  </dl>
}

pub view CourseResult(course: Course) {
  live rounds = referee.seen.rounds

  <dl class="scoreboard">
    <div>
      <dt>"The {course.name} earns"</dt>
      <dd class="hearts">"{reckon(course, @rounds).hearts()}"</dd>
    </div>
    <div><dt>"Hearts so far"</dt><dd class="hearts">"{hearts_so_far(@rounds)}"</dd></div>
  </dl>
}
