// The napkin sketch of both trails. Its looks are all in attributes and not in a style sheet, so
// that it's complete when it's saved as a file.
import browser
import ./closeness { closeness, shared_tags }
import ./courses { Course }
import ./evening { Evening }
import ./handwriting { write }
import ./notes { Note, note_on }
import ./rounds { Round }
import ./sketch { Stop, middle, napkin_height, napkin_width, start, stop_for, trail_through }

const paper: Literal = "#fffcf5"
const blue_pen: Literal = "#1f4f9e"
const red_pen: Literal = "#b0234a"
const pencil: Literal = "#75666a"

const word_size = 13.0

// The notes give enthusiasms away, so there are none without the `finished` evening.
pub view Napkin(rounds: [Round], finished: read Evening?, name: Str, course: Course? = none) {
  live height = napkin_height(rounds)
  live stops = List.filled_by(rounds.size, at => stop_for(rounds, at))
  live route = [start] + @stops
  live notes = rounds.map(round => note_on(round, try finished))
  live spoken =
    List.filled_by(rounds.size, at => read_out(rounds[at], @notes[at], name)).join(", then ")

  <svg
    id={napkin_id(course)}
    viewBox="0 0 {napkin_width} {@height}"
    role="img"
    aria-label="A napkin sketch of both trails: {@spoken}"
    fill="none"
    stroke-linecap="round"
    stroke-linejoin="round"
  >
    <Paper height={@height}/>
    <Scrawl text="You" x={start.yours} y={start.y - 22} size={20} pen={blue_pen}/>
    <Scrawl text="+" x={middle} y={start.y - 22} size={20} pen={pencil}/>
    <Scrawl text={name} x={start.theirs} y={start.y - 22} size={20} pen={red_pen}/>
    <PenLine path={trail_through(@route.map(stop => (stop.yours, stop.y)))} pen={blue_pen}/>
    <PenLine path={trail_through(@route.map(stop => (stop.theirs, stop.y)))} pen={red_pen}/>
    for at, round in rounds key at {
      <g class="stop" style.animation-delay="{(at + 1) * 2000 / rounds.size}ms">
        if round.is_match() {
          <Meeting round={round} stop={@stops[at]} note={@notes[at]}/>
        } else {
          <Miss round={round} stop={@stops[at]} note={@notes[at]}/>
        }
      </g>
    }
    <Scrawl text={caption(rounds)} x={middle} y={@height - 32} size={14} pen={pencil}/>
  </svg>
}

pub view KeepNapkin(course: Course? = none) {
  <button class="end-button" on.click={save_napkin(napkin_id(course))}>"Keep the napkin"</button>
}

// A napkin's id is also the name of its file.
fn napkin_id(course: Course?) -> HtmlName {
  if course is some(served) { "napkin-{served.name}" } else { "napkin" }
}

fn save_napkin(id: HtmlName) {
  napkin = document.query_selector("#{id}") else return
  Files.download(File([XMLSerializer().serialize_to_string(napkin)], "{id}.svg"))
}

fn read_out(round: Round, note: Note?, name: Str) -> Text {
  words = "{round.yours.name} and {round.theirs.name}"
  Note { tag, is_loved } = note else return words
  "{words} (note: {tag.name}, which {name} {if is_loved { "loves" } else { "doesn't love" }})"
}

fn jotted(note: Note) -> Text {
  if note.is_loved { "{note.tag.name} ♥" } else { note.tag.name }
}

fn caption(rounds: [Round]) -> Text {
  if rounds.last() is some(last) and last.is_match() {
    "Said it in {rounds.size.with_noun("round", "rounds")}!"
  } else {
    "To be continued..."
  }
}

// The napkin has a quilted border, two folds and the ring from a wine glass.
view Paper(height: Int) {
  <rect width={napkin_width} height={height} rx="6" fill={paper}/>
  for inset in [9, 15] {
    <rect
      x={inset}
      y={inset}
      width={napkin_width - 2 * inset}
      height={height - 2 * inset}
      stroke="#e6dcc8"
      stroke-width="3"
      stroke-dasharray="0 7"
    />
  }
  <path d="M{middle} 0V{height}M0 {height / 2}H{napkin_width}" stroke="#f3ecdd" stroke-width="2"/>
  <g transform="translate({napkin_width - 84} {height - 72})" stroke="#a8284b" opacity="0.12">
    <circle r="46" stroke-width="6" stroke-dasharray="150 12 70 26"/>
    <circle cx="3" cy="-2" r="44" stroke-width="2"/>
    <circle cx="-54" cy="24" r="2" stroke-width="4"/>
  </g>
}

view PenLine(path: Str, pen: Literal) {
  <path class="pen-line" d={path} pathLength="1" stroke={pen} stroke-width="2.4"/>
  <path
    class="retraced"
    d={path}
    pathLength="1"
    transform="translate(2.5 1)"
    stroke={pen}
    opacity="0.4"
  />
}

// Each word is written outside its trail, and what they shared is written in between.
view Miss(round: Round, stop: Stop, note: Note?) {
  live gap = stop.theirs - stop.yours - 44
  live their_room = napkin_width - stop.theirs - 48

  <Doodle picture={round.yours.picture} x={stop.yours} y={stop.y} pen={blue_pen}/>
  <Doodle picture={round.theirs.picture} x={stop.theirs} y={stop.y} pen={red_pen}/>
  <Scrawl
    text={round.yours.name}
    x={stop.yours - 26}
    y={stop.y}
    size={word_size}
    room={stop.yours - 48}
    align={:end}
    pen={blue_pen}
  />
  <Scrawl
    text={round.theirs.name}
    x={stop.theirs + 28}
    y={stop.y}
    size={word_size}
    room={@their_room}
    align={:start}
    pen={red_pen}
  />
  if note is some(their_note) {
    // A long word shrinks to fit, and its note has to stay the smaller of the two.
    word = write(round.theirs.name)
    <g class="note">
      <Scrawl
        text={jotted(their_note)}
        x={stop.theirs + 32}
        y={stop.y + 17}
        size={min(9.5, 0.85 * word.height * word.scale_for(word_size, @their_room))}
        room={@their_room - 4}
        align={:start}
        pen={red_pen}
      />
    </g>
  }
  <path d="M{stop.yours + 24} {stop.y}H{stop.theirs - 24}" stroke={pencil} stroke-dasharray="1 6"/>
  <Scrawl text="{closeness(round)}%" x={stop.middle()} y={stop.y - 11} size={10} pen={pencil}/>
  if shared_tags(round).first() is some(tag) {
    <Scrawl text={tag.name} x={stop.middle()} y={stop.y + 11} size={9} room={@gap} pen={pencil}/>
  }
}

view Meeting(round: Round, stop: Stop, note: Note?) {
  <g transform="translate({stop.yours} {stop.y + 14})" stroke-width="2.4">
    <path d="M0 40C-72 -4 -36 -56 0 -24C36 -56 72 -4 0 40Z" fill="#ffe6ea"/>
    <path d="M2 42C-72 -4 -36 -56 1 -22" stroke={blue_pen}/>
    <path d="M-2 42C72 -4 36 -56 -1 -22" stroke={red_pen}/>
    <path
      d="M-54 -22l-13 -7M-56 0h-15M-46 21l-12 8M54 -22l13 -7M56 0h15M46 21l12 8"
      stroke={pencil}
      stroke-width="1.5"
    />
    <text y="13" font-size="32" text-anchor="middle" fill="#000">{round.yours.picture}</text>
  </g>
  <Scrawl text={round.yours.name} x={stop.yours} y={stop.y + 76} size={22} pen={red_pen}/>
  if note is some(their_note) {
    <g class="note">
      <Scrawl text={jotted(their_note)} x={stop.yours} y={stop.y + 103} size={11} pen={red_pen}/>
    </g>
  }
}

view Doodle(picture: Str, x: Int, y: Int, pen: Literal) {
  <g transform="translate({x} {y})">
    <circle r="19" fill={paper}/>
    <path d="M4 -19C-26 -22 -25 19 0 19C24 19 27 -18 -6 -21" stroke={pen} stroke-width="1.6"/>
    <text y="7" font-size="20" text-anchor="middle" fill="#000">{picture}</text>
  </g>
}

type Align = start | center | end

// Writes capitals that are `size` high, or smaller if that would take more than `room` across.
view Scrawl(
  text: Str,
  x: Int,
  y: Int,
  size: F64,
  pen: Literal,
  room: Int = napkin_width,
  align: Align = :center,
) {
  live writing = write(text)
  live scale = @writing.scale_for(size, room)
  live left = match align {
    :start => 0.0
    :center => -@writing.width / 2.0
    :end => -@writing.width
  }

  <g
    aria-label={text}
    transform="translate({x} {y}) scale({@scale}) rotate(-1.5) translate({@left} {-@writing.height / 2.0}) skewX(-6)"
    stroke={pen}
    stroke-width="1.25"
  >
    for at, letter in @writing.letters key at {
      <path
        d={letter.strokes}
        transform="translate({letter.x} {letter.drop}) rotate({letter.tilt} 3 5)"
      />
    }
  </g>
}
