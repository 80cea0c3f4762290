// What takes the menu card's place when the evening is over.
import browser
import ./napkin { Napkin }
import ./referee
import ./tonight

pub view Farewell() {
  <section aria-label="The napkin">
    <Napkin rounds={referee.seen.rounds} name={referee.seen.partner.title}/>
    <div class="row">
      <button class="primary" on.click={tonight.meet_someone_new()}>"Another date"</button>
      <button on.click={save_napkin()}>"Keep the napkin"</button>
      <button on.click={Window.scroll_to("bill")}>"Why those words?"</button>
    </div>
  </section>
}

fn save_napkin() {
  napkin = document.query_selector("#napkin") else return
  Files.download(File([XMLSerializer().serialize_to_string(napkin)], "napkin.svg"))
}
