import widgets/dialog
import ./bill { Bill }
import ./evening { Evening }
import ./farewell { CourseEnd, Farewell }
import ./guess_card { GuessCard }
import ./help { Help }
import ./menu_card { MenuCard }
import ./reaction { Reaction }
import ./referee
import ./scene { Scene }
import ./tonight
import ./trail { Trail }

// These hold for every handler, action and task, including any that's added later. An evening is
// begun and changed only by the referee's functions, whose claims keep the date to its word.
claim never uses Evening.new except [referee.saved_evening, referee.meet_someone_new]
claim never uses Evening.say except [referee.saved_evening, referee.say]
claim never uses Evening.switch_to except [referee.switch_to]
claim never uses Evening.ask_waiter except [referee.saved_evening, referee.ask_waiter]
claim never uses Evening.move_on except [referee.saved_evening, referee.move_on]
claim never uses Evening.leave except [referee.saved_evening, referee.leave]
claim never uses Evening.change_guess except [referee.saved_evening, referee.pick]
claim never uses Evening.hand_in except [referee.saved_evening, referee.hand_in]

// The saved evening is read only as the page starts, or when it's been changed from outside.
claim never uses referee.saved_evening except [referee.evening, referee.catch_up]
claim never uses referee.catch_up except [referee.saved]

// A round is played only with the word that was in the field, and nobody leaves without agreeing.
claim before referee.say(word) { tonight.check_draft returned some(word) }
claim before referee.leave(_) { dialog.confirm returned true }

view Page() {
  <div class="restaurant dark">
    <Masthead/>
    <main>
      <div class="table-side">
        <Scene/>
        <Reaction/>
      </div>
      <div id="turn" tabindex="-1">
        match referee.seen.stage {
          :talking => <MenuCard/>
          :napkin => if referee.seen.course() is some(course) { <CourseEnd course={course}/> }
          :guessing => <GuessCard/>
          :over => if referee.seen.finished is some(evening) { <Farewell evening={evening}/> }
        }
      </div>
      if referee.seen.stage != :guessing {
        <Trail plan={referee.seen.plan} rounds={referee.seen.rounds}/>
      }
    </main>
    if referee.seen.finished is some(evening) {
      <Bill evening={evening} name={referee.seen.partner.title}/>
    }
    <div class="light"><dialog.ConfirmDialog/></div>
  </div>
}

view Masthead() {
  var is_helping = false

  <header>
    <h1>"Saying the Same Thing"</h1>
    if referee.seen.stage is :talking | :napkin and not referee.seen.rounds.is_empty() {
      <button class="ghost" disabled={tonight.is_counting} on.click={tonight.ask_to_leave()}>
        "Call it a night"
      </button>
    }
    <button class="ghost" on.click={@is_helping = true}>"How to play"</button>
  </header>
  if @is_helping { <Help on.close={@is_helping = false}/> }
}
