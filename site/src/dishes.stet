// What's on the table at dinner, drawn with the middle of the plate at the origin.
import ./courses { Course }

pub view Dish(course: Course) {
  <g class="dish dish-{course.name}" stroke-linecap="round">
    <ellipse cy="5" rx="58" ry="18" fill="rgb(90 40 30 / 0.16)"/>
    <ellipse rx="57" ry="18" fill="#fffdf8" stroke="#dcc6a8" stroke-width="1.5"/>
    <ellipse rx="44" ry="12.5" fill="none" stroke="#d9b873" stroke-width="1.2"/>
    match course {
      :starter => <Soup/>
      :main => <Spaghetti/>
      :dessert => <Cake/>
    }
  </g>
}

view Soup() {
  <path d="M-38 -22C-37 14 37 14 38 -22Z" fill="#4f7fa8"/>
  <path
    d="M-31 -8Q0 6 31 -8"
    fill="none"
    stroke="#dcebf5"
    stroke-width="2.5"
    stroke-dasharray="0 7"
  />
  <ellipse cy="-22" rx="38" ry="11" fill="#f1f6fa"/>
  <ellipse cy="-21" rx="33" ry="8" fill="#e2603b"/>
  <path
    d="M-16 -21c2 -6 28 -5 26 0c-2 4 -18 4 -16 0"
    fill="none"
    stroke="#ffe9cf"
    stroke-width="2"
  />
  <path d="M-4 -23q1 -9 11 -7q-2 8 -11 7Z" fill="#4f9a55"/>
  <path d="M22 -22L48 -42" stroke="#b4bac4" stroke-width="4"/>
  <Steam y={-36}/>
}

view Spaghetti() {
  <path d="M-38 0C-34 -34 34 -34 38 0C26 12 -26 12 -38 0Z" fill="#f3cf72"/>
  <path
    d="M-33 0q8 -16 18 -12M-25 4q10 -12 22 -6t20 -3M-10 7q12 -7 22 -2t20 -6M16 -14q12 0 16 10"
    fill="none"
    stroke="#d9a640"
    stroke-width="2"
  />
  <path
    d="M-24 -16C-18 -32 18 -32 24 -16q-2 8 -11 4q-6 9 -14 2q-9 6 -13 -2q-9 3 -10 -4Z"
    fill="#cf3f2e"
  />
  for (x, y) in [(-11, -23), (12, -22), (1, -29)] key x {
    <circle cx={x} cy={y} r="8" fill="#7b4128"/>
    <circle cx={x - 2} cy={y - 3} r="2" fill="#a8643c"/>
  }
  <path d="M2 -36q2 -9 12 -6q-3 8 -12 6Z" fill="#4f9a55"/>
  <Steam y={-44}/>
}

view Cake() {
  <path d="M-34 -22L30 -26V4L-34 6Z" fill="#6b3a26"/>
  <path d="M-33 -12L29 -15.5M-33 -3L29 -5.5" stroke="#ffe9cf" stroke-width="3"/>
  <path d="M30 -26L37 -33V-4L30 4Z" fill="#e07f98"/>
  <path d="M-34 -22L14 -42Q32 -42 37 -33L30 -26Z" fill="#ffb3c4" stroke="#ffb3c4" stroke-width="2"/>
  <path d="M3 -34q0 -9 11 -9t11 9q-11 5 -22 0Z" fill="#fffdf8"/>
  <path d="M14 -50q1 -8 8 -11" fill="none" stroke="#4f9a55" stroke-width="2"/>
  <circle cx="14" cy="-45" r="6" fill="#c21f3f"/>
}

view Steam(y: Int) {
  for at, x in [-14, 0, 14] key at {
    <path class="steam" d="M{x} {y}q-5 -6 0 -11t0 -11" style.animation-delay="{at * -900}ms"/>
  }
}
