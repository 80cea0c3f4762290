// Where things go on the napkin. The rounds run down the page, and the two trails are as far
// apart as their words were.
import ./closeness { closeness }
import ./rounds { Round }

pub const napkin_width = 560
pub const middle = napkin_width / 2

// The trails set out from the two names at the top.
pub const start = Stop { yours: middle - 150, theirs: middle + 150, y: 82 }

const least_step = 68
const least_trail_length = 320
const footer_height = 158

// The narrowest gap leaves room for two doodles side by side.
const narrowest_half_gap = 24

// The pair drifts from side to side, as a hand would.
const drift = [-12, 14, -6, 10, -15, 4]

// The x of each trail in one round.
pub data Stop { yours: Int, theirs: Int, y: Int }

pub fn Stop.middle(self) -> Int { (@yours + @theirs) / 2 }

pub fn stop_for(rounds: [Round], at: Int) -> Stop {
  require 0 <= at < rounds.size

  // The trails touch at a match and nowhere else, and they never cross.
  claim (result.yours == result.theirs) == rounds[at].is_match()
  claim result.yours <= result.theirs

  // However long the evening, no round falls off the napkin.
  claim 0 < result.yours and result.theirs < napkin_width and 0 < result.y < napkin_height(rounds)

  percent = closeness(rounds[at])
  half_gap = if percent == 100 { 0 } else { narrowest_half_gap + 100 - percent }
  center = middle + drift[at % drift.size]
  Stop { yours: center - half_gap, theirs: center + half_gap, y: start.y + (at + 1) * step(rounds) }
}

// Later rounds are lower down, and the trails are nearer in a round that was closer.
pub proof fn shows_the_way(rounds: [Round], one: Int, other: Int) {
  require 0 <= one < rounds.size and 0 <= other < rounds.size

  spec a = stop_for(rounds, one)
  spec b = stop_for(rounds, other)
  claim (one < other) == (a.y < b.y)
  claim (closeness(rounds[one]) > closeness(rounds[other]))
    == (a.theirs - a.yours < b.theirs - b.yours)
}

// A short evening is spread out to fill a square napkin, and a long one unfolds it.
fn step(rounds: [Round]) -> Int { max(least_step, least_trail_length / max(rounds.size, 1)) }

pub fn napkin_height(rounds: [Round]) -> Int {
  start.y + max(least_trail_length, rounds.size * step(rounds)) + footer_height
}

// A smooth path through the points, which passes straight down through each of them.
pub fn trail_through(points: [(Int, Int)]) -> Text {
  var path = ""
  for at, (x, y) in points {
    if at == 0 {
      path.add("M{x} {y}")
    } else {
      (last_x, last_y) = points[at - 1]
      halfway = (last_y + y) / 2
      path.add("C{last_x} {halfway} {x} {halfway} {x} {y}")
    }
  }

  path
}
