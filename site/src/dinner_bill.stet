// The top of dinner's bill, which adds up the hearts.
import ./courses { Course, most_misses }
import ./evening { Evening }
import ./guessing { count_right, is_right, of_kind }
import ./hearts {
  Reckoning, guess_hearts, least_match_hearts, match_hearts, miss_price, most_hearts, reckon,
  total_hearts, waiter_price,
}
import ./referee
import ./tags { Kind }

pub view DinnerBill(evening: Evening, name: Str) {
  live total = total_hearts(evening) else panic("only a dinner that's over has this bill")

  <div class="dinner-bill torn-paper light">
    <h2>"The bill, please"</h2>
    <p class="occasion">"Dinner for two, with {name}"</p>
    for course in Course.all {
      <CourseLines course={course} reckoning={reckon(course, evening.rounds)}/>
    }
    <ul class="guesses" aria-label="The guess">
      <li class="subtotal">
        <b>"The guess"</b>
        <b class="hearts">"{guess_hearts * count_right(evening.guess, evening.enthusiasms)}"</b>
      </li>
      for kind in Kind.all {
        is_earned = is_right(kind, evening.guess, evening.enthusiasms)
        <li class.right={is_earned}>
          <span>"You guessed " <b>{of_kind(evening.guess, kind)?.name else ""}</b></span>
          <span>"{name} loves " <b>{of_kind(evening.enthusiasms, kind)?.name else ""}</b></span>
          <span>"{if is_earned { guess_hearts } else { 0 }}"</span>
        </li>
      }
    </ul>
    <p class="grand-total"><b>"Total"</b><b class="hearts">"{@total} out of {most_hearts}"</b></p>
    if referee.shows_new_best { <p class="new-best stamp">"A new best"</p> }
    if referee.best is some(best) { <p class="best hearts">"Your best: {best}"</p> }
  </div>
}

view CourseLines(course: Course, reckoning: Reckoning) {
  <ul class="course-{course.name}" aria-label={course.title}>
    <li class="subtotal"><b>{course.title}</b><b class="hearts">"{reckoning.hearts()}"</b></li>
    for at, (item, amount) in lines(reckoning) key at {
      <li>
        <span>{item}</span>
        <span>
          {if amount < 0 { "−{-amount}" } else { "{amount}" }}
        </span>
      </li>
    }
  </ul>
}

fn lines(reckoning: Reckoning) -> List<(Text, Int)> {
  claim result.sum(line => line.1) == reckoning.hearts()

  (misses, waiter_rounds) = (reckoning.misses, reckoning.waiter_rounds)
  if not reckoning.is_matched {
    if misses == 0 { return [("Not played", 0)] }
    if misses < most_misses {
      return [("Left after {misses.with_noun("miss", "misses")}", 0)]
    }

    return [("No match in {misses} rounds", 0)]
  }

  var lines: List<(Text, Int)> = [("A match", match_hearts)]
  if misses > 0 {
    lines.push((misses.with_noun("miss", "misses"), -miss_price * misses))
  }

  if waiter_rounds > 0 {
    rounds = waiter_rounds.with_noun("round", "rounds")
    lines.push(("The waiter, in {rounds}", -waiter_price * waiter_rounds))
  }

  shortfall = least_match_hearts - reckoning.balance()
  if shortfall > 0 {
    lines.push(("On the house, to make {least_match_hearts}", shortfall))
  }

  lines
}
