import widgets/dialog
import ./courses { most_misses }
import ./hearts {
  guess_hearts, least_match_hearts, match_hearts, miss_price, most_hearts, waiter_price,
}
import ./scoring { best_link_factor, enthusiasm_points, most_hunch_points }
import ./tags { Kind }

pub view Help(on.close) {
  <dialog.Dialog class="help light" aria-label="How to play" on.close={on.close()}>
    // The focus would otherwise start on the button, and scroll a small screen past the rules.
    <h2 tabindex="-1" autofocus>"How to play"</h2>
    <ol>
      <li>"You and your date each say a word from the menu, at the same moment."</li>
      <li>"Then you both look for a word between those two. No word may be said again."</li>
      <li>"The smile shows how close you came. Say the same word, and you've won."</li>
    </ol>
    <h3>"Drinks or dinner"</h3>
    <p>
      "Choose before your first word. Drinks goes on until you match, with free ideas and no score. "
      "Dinner is played for hearts, out of {most_hearts}, and this browser keeps your best."
    </p>
    <ul>
      <li>
        <b>"Three courses. "</b>
        "Each ends at a match, or after {most_misses} misses. The next starts with no last two words, "
        "but your date goes on learning your tastes, and no word may come back."
      </li>
      <li>
        <b>"The waiter. "</b>
        "A course's first ideas are random and free. After that, ask the waiter to see a round's "
        "ideas. Typing, tags and the whole menu are always free."
      </li>
      <li>
        <b>"Hearts. "</b>
        "A match earns {match_hearts}, less {miss_price} for each miss in that course and "
        "{waiter_price} for each round with the waiter, but at least {least_match_hearts}. A course "
        "with no match earns none."
      </li>
      <li>
        <b>"The guess. "</b>
        "After dessert, or when you call it a night, guess your date's four enthusiasms. Each right "
        "one earns {guess_hearts} hearts, and then the bill comes."
      </li>
    </ul>
    <h3>"How your date thinks"</h3>
    <p>
      "Your date seals a word before you choose yours. It's the unsaid word whose tags earn the "
      "most points."
    </p>
    <ul>
      <li>
        <b>"Links. "</b>
        "A tag that's shared with one of the last two words earns {Kind.place.weight} for a place, "
        "{Kind.use.weight} for a use, {Kind.mood.weight} for a mood and {Kind.color.weight} for a "
        "color. If a word links to both, its best link to each counts {best_link_factor} times."
      </li>
      <li>
        <b>"Enthusiasms. "</b>
        "Your date secretly loves one place, one use, one color and one mood, which earn "
        "{enthusiasm_points} each. The opening word is your best clue."
      </li>
      <li>
        <b>"Your tastes. "</b>
        "A tag earns 1 once it's been in two of your words, and 1 more each time after that, up to "
        "{most_hunch_points}."
      </li>
    </ul>
    <p>
      "Once the bill comes, a note on the napkin gives the tag that earned each of your date's words "
      "the most, with a small heart if they love it."
    </p>
    <button type="button" class="primary" on.click={on.close()}>"Back to the table"</button>
  </dialog.Dialog>
}
