import ./bill { Bill }
import ./farewell { Farewell }
import ./menu_card { MenuCard }
import ./reaction { Reaction }
import ./scene { Scene }
import ./tonight
import ./trail { Trail }

view Page() {
  <div class="restaurant dark">
    <header>
      <h1>"Saying the Same Thing"</h1>
      if not tonight.evening.is_over() and not tonight.evening.rounds.is_empty() {
        <button class="ghost" disabled={tonight.countdown is not none} on.click={tonight.leave()}>
          "Call it a night"
        </button>
      }
    </header>
    <main>
      <div class="table-side">
        <Scene/>
        <Reaction/>
        <Trail rounds={tonight.evening.rounds}/>
      </div>
      if tonight.evening.is_over() {
        <Farewell/>
        <Bill evening={tonight.evening} name={tonight.partner.title}/>
      } else {
        <MenuCard/>
      }
    </main>
  </div>
}
