// Buttons for choosing tags and words.
import ./browsing { toggle }
import ./rounds { Round }
import ./tags { Tag }
import ./words { Word }

pub view TagButtons(label: Str, tags: [Tag], edit chosen: List<Tag>) {
  <div class="tags" role="group" aria-label={label}>
    for tag in tags {
      <button
        type="button"
        class="plain"
        aria-pressed={@chosen.has(tag)}
        on.click={toggle(edit @chosen, tag)}
      >
        {tag.name}
      </button>
    }
  </div>
}

// Each word has a dot for each tag that it shares with either of the last two.
pub view WordButtons(words: [Word], last: Round?, picked: Word?, on.pick: Word) {
  <div class="words">
    for word in words {
      <button
        type="button"
        class="plain"
        aria-label={word.name}
        aria-pressed={word == picked}
        on.click={on.pick(word)}
      >
        <span class="picture">{word.picture}</span>
        <span class="name">{word.name}</span>
        if last is some(round) {
          <span class="dots">
            <span class="yours">{"●".repeat(word.tags.count(tag => round.yours.has(tag)))}</span>
            <span class="theirs">{"◆".repeat(word.tags.count(tag => round.theirs.has(tag)))}</span>
          </span>
        }
      </button>
    }
  </div>
  if words.is_empty() {
    <p class="none">"No unsaid word has all of those tags. Try letting one go."</p>
  }
}
