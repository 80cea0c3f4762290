// The choice between drinks and dinner, which is open until the first word.
import ./courses { Plan }
import ./referee
import ./tonight

table pitch(plan: Plan) -> Str {
  :drinks => "No score, no hurry."
  :dinner => "Three courses, scored."
}

pub view PlanChoice() {
  <div class="plans">
    <div class="segmented" role="group" aria-label="The evening">
      for plan in Plan.all {
        <button
          type="button"
          aria-pressed={plan == referee.seen.plan}
          aria-describedby="about-{plan.name}"
          disabled={tonight.is_counting}
          on.click={referee.switch_to(plan)}
        >
          {plan.title}
        </button>
      }
    </div>
    for plan in Plan.all {
      <small id="about-{plan.name}">
        {pitch(plan)}
        if plan == :dinner and referee.best is some(best) {
          " " <b class="best hearts">"Your best: {best}"</b>
        }
      </small>
    }
  </div>
}
