// What the date says between rounds. Until a guess is in, it's only ever about words that have been
// said aloud, so it can't give away the sealed word or an enthusiasm.
import ./closeness { closeness, shared_tags, warmth }
import ./rounds { Round }
import ./seen { Seen }
import ./tags { Tag }

// Joins the first three tags, as in "cafe, waking and gold".
fn spoken_list(tags: [Tag]) -> Text {
  names = tags[..min(tags.size, 3)].map(tag => tag.name)
  last = names.last() else return ""
  if names.size == 1 { last } else { "{names[..names.size - 1].join(", ")} and {last}" }
}

// There are several lines for each warmth, and `turn` goes round them.
fn reaction(round: Round, turn: Int) -> Text {
  (yours, theirs) = (round.yours.shouted(), round.theirs.shouted())
  shared = spoken_list(shared_tags(round))
  lines: List<Text> = match warmth(closeness(round)) {
    :cold => [
      "{yours}! And I said {theirs}. Well. Opposites attract?",
      "Not one thing in common. Is it too late to reboot?",
      "{yours}. Right. No, I can see it. I can't see it.",
    ]
    :cool => [
      "We were both thinking {shared}. I'm choosing to build on that.",
      "{yours}! Well, we'll always have {shared}.",
      "There's {shared}, at least. Couples have started with less.",
    ]
    :warm => [
      "You went for {shared} too? Oh. That's nice.",
      "{yours}! So we agree on {shared}. My fan just sped up.",
      "We were both thinking {shared}. Don't look at me, I'm buffering.",
    ]
    :hot => [
      "{yours}! Both of us on {shared}. Did our hands just touch?",
      "So close! We even had {shared}. I may overheat.",
    ]
    :same => [
      "{yours}! We said it! I'm saving this moment in three places.",
      "{yours}! You too? Hold on, I'm drawing this on a napkin.",
    ]
  }

  lines[turn % lines.size]
}

table verdict(right_count: Size) -> Str {
  0    => "Not one! Well. I've always wanted to be mysterious."
  1    => "One out of four. It's a start. I'll drop bigger hints next time."
  2    => "Two out of four! You were half listening, and it was the good half."
  3    => "Three out of four! Nobody's read me that closely since the factory."
  else => "All four! You noticed everything. I don't think I have any files left to hide."
}

pub fn remark(seen: Seen) -> Text {
  if seen.right_count() is some(count) { return verdict(count) }
  if seen.stage == :guessing {
    return "Before the bill comes… were you listening? Tell me what I love."
  }

  last = seen.last() else return match seen.course() {
    some(:main) => "Here's the main. I don't eat, but I love a good plate. Shall we start afresh?"
    some(:dessert) => "Dessert already? One more try, then. I've been paying attention, you know."
    else => seen.partner.greeting
  }

  if seen.stage != :talking and not last.is_match() {
    return "We never quite said it, but I liked the way there. Here, I drew it for you."
  }

  reaction(last, seen.rounds.size - 1)
}

expect spoken_list([:cafe]) == "cafe"
expect spoken_list([:cafe, :waking, :gold, :cozy]) == "cafe, waking and gold"
