// Every word that may still be said, to browse by any tag.
import widgets/dialog
import ./browsing { tagged }
import ./collection { all_words }
import ./pickers { TagButtons, WordButtons }
import ./rounds { Round }
import ./tags { Kind, Tag, tags_of }
import ./words { Word }

pub view WholeMenu(rounds: [Round], last: Round?, on.pick: Word, on.close) {
  var chosen = List<Tag>()

  live words = tagged(all_words, rounds, @chosen)

  <dialog.Dialog class="whole-menu light" aria-label="The whole menu" on.close={on.close()}>
    <header>
      <h2>"The whole menu"</h2>
      <span role="status">{@words.size.with_noun("word", "words")}</span>
      <button type="button" on.click={on.close()}>"Close"</button>
    </header>
    <div class="pages">
      <div class="kinds">
        for kind in Kind.all {
          <h3>{kind.title}</h3>
          <TagButtons label={kind.title} tags={tags_of(kind)} chosen={edit @chosen}/>
        }
      </div>
      <div>
        <WordButtons words={@words} last={last} picked={none} on.pick={on.pick(value)}/>
      </div>
    </div>
  </dialog.Dialog>
}
