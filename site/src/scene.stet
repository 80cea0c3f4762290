// The view across the table.
import ./closeness { Percent, closeness }
import ./dishes { Dish }
import ./portrait { Portrait, heart }
import ./referee
import ./scenery { Backdrop, Table }
import ./tags { Kind }
import ./tonight
import ./words { Word }

pub view Scene() {
  live rounds = referee.seen.rounds

  // The face answers the guess if there's been one, and otherwise the last round.
  live pleasure: Percent? = if referee.seen.right_count() is some(count) {
    100 * count / Kind.all.size
  } else {
    referee.seen.last().map(round => closeness(round))
  }

  live description = if @pleasure is some(percent) {
    "{referee.seen.partner.title} across the table, with a smile of {percent}%"
  } else {
    "{referee.seen.partner.title} across the table, looking nervous"
  }

  <div id="scene" class="scene">
    <svg viewBox="0 0 640 460" role="img" aria-label={@description}>
      <Backdrop/>
      <g transform="translate(320 164)">
        <Portrait
          partner={referee.seen.partner}
          pleasure={@pleasure}
          is_counting={tonight.is_counting}
        />
      </g>
      <Table round_count={@rounds.size}/>
      if referee.seen.course() is some(course) {
        <g transform="translate(258 364)"><Dish course={course} key={course}/></g>
      }
      if referee.seen.stage == :talking { <Envelope key={@rounds.size}/> }
      if @pleasure == 100 { <Hearts/> }
    </svg>
    if tonight.countdown is some(count) {
      <p class="bubble yours" aria-hidden="true" key={count}>"{count}…"</p>
      <p class="bubble theirs" aria-hidden="true" key={count}>"{count}…"</p>
    } else if referee.seen.last() is some(last) {
      <p class="bubble yours"><Spoken speaker="You" word={last.yours}/></p>
      <p class="bubble theirs"><Spoken speaker={referee.seen.partner.title} word={last.theirs}/></p>
    }
  </div>
}

view Spoken(speaker: Str, word: Word) {
  <small>"{speaker} said"</small>
  <span aria-hidden="true">"{word.picture} "</span>
  <b>{word.shouted()}</b>
}

// The date's next word is lying on the table before the player has chosen.
view Envelope() {
  <g transform="translate(378 398) rotate(-4)">
    <g class="envelope">
      <rect x="-58" y="-33" width="120" height="72" rx="4" fill="rgb(90 40 30 / 0.16)"/>
      <rect x="-60" y="-37" width="120" height="72" rx="4" fill="#fffdf8" stroke="#dcc6a8"/>
      <path d="M-59 -35L0 -4L59 -35" fill="none" stroke="#dcc6a8" stroke-width="1.5"/>
      <circle cy="-6" r="11" fill="#b0234a"/>
      <path d={heart} transform="translate(0 -6) scale(0.55)" fill="#ffc9d4"/>
      <text y="24">"{referee.seen.partner.title}'s next word"</text>
    </g>
  </g>
}

view Hearts() {
  for at in 0..12 {
    <g transform="translate({40 + at * 51} 350) scale({1.0 + F64(at % 3) * 0.4})">
      <path class="rising" d={heart} style.animation-delay="{at * 7 % 12 * -300}ms"/>
    </g>
  }
}
