import ./closeness { closeness }
import ./rounds { Round }

// The words so far, none of which may be said again.
pub view Trail(rounds: [Round]) {
  <ol class="trail" aria-label="Said so far">
    for at, round in rounds key at {
      <li>
        <span class="yours">{round.yours.shouted()}</span>
        <small>"{closeness(round)}%"</small>
        <span class="theirs">{round.theirs.shouted()}</span>
      </li>
    }
  </ol>
}
