// What the date makes of the evening so far.
import ./closeness { closeness, warmth }
import ./referee
import ./scoring { noticed }
import ./small_talk { remark }

const most_noticed_shown = 6

pub view Reaction() {
  live rounds = referee.seen.rounds
  live tastes = noticed(@rounds)

  <div class="reaction" role="status">
    <p class="remark">"“{remark(referee.seen)}”"</p>
    if referee.seen.last() is some(last) {
      percent = closeness(last)
      <p class="sr-only">
        "You said {last.yours.name}, and {referee.seen.partner.title} said {last.theirs.name}."
      </p>
      <p class="closeness">
        <span class="gauge"><span style.width="{percent}%"></span></span>
        <span>"{warmth(percent).label} · {percent}% alike"</span>
      </p>
    }
  </div>
  if not @tastes.is_empty() {
    <p class="noticed">
      "{referee.seen.partner.title} thinks you like "
      <b>{@tastes[..min(@tastes.size, most_noticed_shown)].map(tag => tag.name).join(", ")}</b>
    </p>
  }
}
