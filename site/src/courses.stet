// How an evening is divided. Drinks is one run of rounds, and dinner has three courses.
import ./rounds { Round }

pub const most_misses = 6

pub table Plan | title: Str {
  drinks       | "Drinks"
  dinner       | "Dinner"
}

pub table Course | title: Str {
  starter        | "Starter"
  main           | "Main"
  dessert        | "Dessert"
}

// Dessert is the last.
pub table course_after(course: Course) -> Course? {
  :starter => :main
  :main    => :dessert
  :dessert => none
}

pub fn rounds_in(course: Course?, rounds: [Round]) -> List<Round> {
  rounds.filter(round => round.course == course)
}

// A course that has begun, with its rounds. `start` is the first one's position in the evening.
pub data Serving { key course: Course, start: Size, rounds: List<Round> }

// Divides a dinner into its courses. Drinks has none.
pub fn servings(rounds: [Round]) -> List<Serving> {
  // No round of a dinner is lost, repeated, moved or put under another course.
  claim if every round in rounds { round.course is not none } {
    result.flat_map(serving => serving.rounds) == rounds
  }

  claim every serving in result { is_part_of(serving, rounds) }

  var found = List<Serving>()
  for at, round in rounds {
    invariant found.flat_map(serving => serving.rounds) == rounds[..at]
    invariant every serving in found { is_part_of(serving, rounds) }
    invariant if found.last() is some(last) { last.start + last.rounds.size == at }

    course = round.course else return []
    if found.last()?.course != course { found.push(Serving { course, start: at, rounds: [] }) }
    found[found.size - 1].rounds.push(round)
  }

  found
}

spec fn is_part_of(serving: Serving, rounds: [Round]) -> Bool {
  not serving.rounds.is_empty() and every at, round in serving.rounds {
    round.course == serving.course and rounds.get(serving.start + at) == round
  }
}

pub fn misses_in(course: Course, rounds: [Round]) -> Size {
  rounds.count(round => round.course == course and not round.is_match())
}

// The last of these rounds was the end of its course.
pub fn ends_course(rounds: [Round]) -> Bool {
  claim result
    == (rounds.last() is some(last)
      and last.course is not none
      and (last.yours.name == last.theirs.name
        or rounds.count(
          round => round.course == last.course and round.yours.name != round.theirs.name
        ) >= 6))

  last = rounds.last() else return false
  last.course is some(course) and (last.is_match() or misses_in(course, rounds) >= most_misses)
}

// No round may follow these: there's been a match at drinks, or dessert has ended.
pub fn ends_talk(rounds: [Round]) -> Bool {
  claim result
    == (rounds.last() is some(last)
      and ((last.course is none and last.yours.name == last.theirs.name)
        or (last.course == :dessert and ends_course(rounds))))

  last = rounds.last() else return false
  if last.course is none {
    last.is_match()
  } else {
    last.course == :dessert and ends_course(rounds)
  }
}

// The course that the round after these belongs to, which is none at drinks.
pub fn coming_course(plan: Plan, rounds: [Round]) -> Course? {
  claim (result is none) == (plan == :drinks)

  if plan == :drinks { return none }
  course = rounds.last()?.course else return :starter
  if ends_course(rounds) { course_after(course) else course } else { course }
}

// The two words to look between, after these rounds. A course's first round has none.
pub fn last_words(course: Course?, rounds: [Round]) -> Round? {
  last = try rounds.last()
  if last.course == course { last } else { none }
}

// The ideas for the round after these are the waiter's.
pub fn ideas_have_a_price(plan: Plan, rounds: [Round]) -> Bool {
  claim if plan == :drinks or rounds.is_empty() { not result }
  claim if plan == :dinner and rounds.last()?.course is not none and not ends_talk(rounds) {
    result != ends_course(rounds)
  }

  plan == :dinner and last_words(coming_course(plan, rounds), rounds) is not none
}
