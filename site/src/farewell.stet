// What takes the menu card's place when the evening or a course is over. The buttons go above
// a napkin, since a long one would push them off the screen.
import ./courses { Course, course_after }
import ./dinner_bill { DinnerBill }
import ./evening { Evening }
import ./napkin { KeepNapkin, Napkin }
import ./referee
import ./scoreboard { CourseResult }
import ./tonight

pub view Farewell(evening: Evening) {
  live is_dinner = evening.plan == :dinner

  <section aria-label={if @is_dinner { "The hearts" } else { "The napkin" }}>
    if @is_dinner {
      <DinnerBill evening={evening} name={referee.seen.partner.title}/>
      <LastButtons has_napkin={false}/>
    } else {
      <LastButtons has_napkin={true}/>
      <Napkin rounds={evening.rounds} finished={evening} name={referee.seen.partner.title}/>
    }
  </section>
}

view LastButtons(has_napkin: Bool) {
  <div class="row">
    <button class="end-button primary" on.click={tonight.meet_someone_new()}>"Another date"</button>
    if has_napkin { <KeepNapkin/> }
    <button class="end-button" on.click={Window.scroll_to("bill")}>"Why those words?"</button>
  </div>
}

pub view CourseEnd(course: Course) {
  <section aria-label="The napkin">
    <CourseResult course={course}/>
    <div class="row">
      <button class="end-button primary" on.click={tonight.move_on()}>
        {onward(course_after(course))}
      </button>
      <KeepNapkin course={course}/>
    </div>
    <Napkin
      course={course}
      rounds={referee.seen.course_rounds()}
      finished={none}
      name={referee.seen.partner.title}
    />
  </section>
}

table onward(next: Course?) -> Str {
  none           => "On to the guess"
  some(:dessert) => "On to dessert"
  else           => "On to the main"
}
