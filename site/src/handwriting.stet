// A ballpoint alphabet. It's drawn as strokes, so the napkin looks handwritten whatever fonts the
// device has, and still does once it's been saved.

// Each letter is this high and about 6 wide, with its top left corner at the origin.
const letter_height = 10.0

table strokes(letter: Char) -> Str {
  'A'  => "M0 10L3.2 0L6.2 10M.8 6.8L5.8 6.2"
  'B'  => "M.6 0L.4 10M0 .4C6.5 -1 6.5 4.4 1.8 4.8C8 4.6 7 10.8 0 9.8"
  'C'  => "M5.8 1.2C1 -3 -2.4 8.4 2.6 9.9Q4.6 10.3 6.2 8.6"
  'D'  => "M.8 .2L.6 10M0 .2C8.4 -.4 8 10 0 9.9"
  'E'  => "M5.6 0L.6 .4L.4 10L5.8 9.6M.4 5.1L4.6 4.7"
  'F'  => "M6 0L.8 .4L.6 10.2M.4 5.2L4.8 4.8"
  'G'  => "M5.6 1C1 -2.6 -2.4 8.4 2.6 9.9Q6 10.4 6 5.8M3.2 6L6.8 5.6"
  'H'  => "M.6 0L.4 10M5.8 -.2L5.6 10M0 5.4L6.2 4.9"
  'I'  => "M1.1 0L.9 10"
  'J'  => "M5 0C5.6 9 4.6 10.2 2.6 10Q.6 9.8 .2 7.4"
  'K'  => "M.6 0L.4 10M5.6 .2L.6 5.6M2 4.4L6 10"
  'L'  => "M.8 0L.4 10L5.8 9.6"
  'M'  => "M0 10L.9 0L4 7L7.1 0L8 10"
  'N'  => "M.4 10L.6 0L5.6 10L5.9 -.2"
  'O'  => "M3.6 0C-1.2 .2 -1 10.2 3 10C7.2 9.8 7.6 0 2.4 .5"
  'P'  => "M.8 .2L.6 10.2M0 .5C8 -1.4 7.6 6.2 .8 5.8"
  'Q'  => "M3.6 0C-1.2 .2 -1 10.2 3 10C7.2 9.8 7.6 0 2.4 .5M3.6 7L6.8 10.8"
  'R'  => "M.7 .2L.5 10M0 .5C7.6 -1.4 7 5.4 1 5.3L6 10"
  'S'  => "M5.4 .9C1 -1.8 -1.6 3.4 3 4.9C8 6.6 5 11.8 .2 9"
  'T'  => "M-.2 .5L6.4 0M3.1 .4L2.9 10"
  'U'  => "M.5 0C-.6 13.2 6.6 13.2 5.8 -.1"
  'V'  => "M0 0L3 10L6.2 -.2"
  'W'  => "M0 0L1.8 10L4.1 3L6.3 10L8.2 -.2"
  'X'  => "M.2 0L5.9 10M5.8 0L0 10"
  'Y'  => "M0 0L3 5.2M6.1 -.1L3 5.2L2.8 10"
  'Z'  => "M.3 .4L5.8 0L.2 10L6.2 9.6"
  '0'  => "M3.2 0C-.4 .2 -.4 10.2 3 10C6.4 9.8 6.6 0 2.6 .3"
  '1'  => "M1.2 2.2L3.6 0L3.4 10"
  '2'  => "M.5 2C2 -1.6 9.4 .4 .4 10L6 9.7"
  '3'  => "M.6 .9C6 -2 7 4.2 2.4 4.7C8 5 6 11.8 .3 9.2"
  '4'  => "M4.5 10L4.6 0L0 7L6.4 6.7"
  '5'  => "M5.6 0L1.2 .2L.7 4.6C7.6 2.2 7.4 12.2 .3 9.3"
  '6'  => "M4.8 0C-.6 2 -.6 10 3.1 10C7.4 9.8 6.6 2.4 .7 6.2"
  '7'  => "M.2 .4L6 0L2.2 10"
  '8'  => "M3 4.7C-2 2 2 -1.4 4.6 .4C8.6 3.6 -3 6.4 1.4 9.5C5 11.4 8 7.2 3 4.7"
  '9'  => "M5.4 3.6C-1 7.6 -.8 0 3.1 0C6.6 0 5.8 6 3.8 10"
  '%'  => "M7 0L1 10M1.6 .6a1.3 1.5 0 1 0 .1 0M6.4 6.4a1.3 1.5 0 1 0 .1 0"
  '+'  => "M0 5.3L6 4.9M3.1 2L2.9 8.2"
  '!'  => "M1.2 0L1 6.8M1 9.7v.3"
  '.'  => "M1 9.7v.3"
  '♥'  => "M4.5 9C-4 3 2 -1.5 4.5 3C7 -1.5 13 3 4.5 9V3.6L2.4 2.2L1.4 3.8L4.5 7.8L7.6 3.8L6.6 2.2L4.5 4.8L2.5 3.4L4.5 6.4L6.6 3.4"
  else => ""
}

table advance(letter: Char) -> F64 {
  'I' or '!' or '.'        => 4.4
  ' '                      => 5.0
  'M' or 'W' or '%' or '♥' => 10.4
  else                     => 8.4
}

pub data Letter { strokes: Text, x: F64, drop: F64, tilt: F64 }

// A line of capitals that starts at the origin, and is `height` high.
pub data Writing { letters: List<Letter>, width: F64, height: F64 }

// The scale at which it's `size` high, or smaller if that would take more than `room` across.
pub fn Writing.scale_for(self, size: F64, room: Int) -> F64 {
  min(size / @height, F64(room) / @width)
}

pub fn write(text: Str) -> Writing {
  var letters = List<Letter>(), x = 0.0
  for letter in text.upper_ascii().chars {
    // The hand wavers in a way that looks random, but is the same each time.
    waver = (x * 1.7 + F64(text.size)).sin()
    letters.push(Letter {
      strokes: strokes(letter),
      x,
      drop: 0.5 * waver,
      tilt: 4.0 * (x * 0.9).cos(),
    })

    x += advance(letter)
  }

  Writing { letters, width: x, height: letter_height }
}
