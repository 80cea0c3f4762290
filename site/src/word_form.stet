import widgets/combobox
import ./collection { all_words }
import ./lookup { suggestions }
import ./referee
import ./rounds { was_said }
import ./tonight

pub view WordForm() {
  live options = suggestions(all_words, tonight.draft)
  live spent = @options.filter(word => was_said(word, referee.seen.rounds))

  // Enter completes half a word, and says a whole one.
  live mode: combobox.Mode = if tonight.drafted_word is none { :auto_highlight } else { :suggest }

  <form on.submit={tonight.speak()}>
    <combobox.Combobox
      id="word"
      aria-label="Your word"
      placeholder="Type or pick a word"
      autocomplete="off"
      autocapitalize="none"
      text={tonight.draft}
      options={@options}
      disabled={@spent}
      mode={@mode}
      no_options=""
      readonly={tonight.is_counting}
      on.input={tonight.set_draft(value)}
      on.pick={tonight.set_draft(value.name)}
    >
      view row(word) {
        "{word.picture} {word.name}"
        if @spent.has(word) { <small>" already said"</small> }
      }
    </combobox.Combobox>
    <button id="say" class="primary">"Say it"</button>
  </form>
  if tonight.complaint is some(complaint) { <p class="complaint" role="alert">{complaint}</p> }
}
