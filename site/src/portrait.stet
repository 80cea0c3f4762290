// The date, drawn with the middle of its screen at the origin.
import ./closeness { Percent, smile }
import ./partners { Partner }

pub const heart = "M0 9C-16 -2 -10 -14 0 -6C10 -14 16 -2 0 9Z"

// `pleasure` is how close the last round was, or how much of the guess was right. It's none while
// there's nothing to answer.
pub view Portrait(partner: Partner, pleasure: Percent?, is_counting: Bool) {
  <g class="portrait {partner.name}">
    <path class="outfit" d="M-112 230C-112 130 -80 108 0 108C80 108 112 130 112 230Z"/>
    <rect class="casing-shade" x="-26" y="84" width="52" height="34" rx="10"/>
    <Neckwear partner={partner}/>
    <g class="head" class.giddy={pleasure == 100} class.braced={is_counting}>
      <rect class="casing-shade" x="-104" y="-80" width="208" height="178" rx="32"/>
      <rect class="casing" x="-104" y="-84" width="208" height="174" rx="32"/>
      <rect class="screen" x="-86" y="-66" width="172" height="128" rx="24"/>
      <path class="glare" d="M-74 -28V-40Q-74 -54 -60 -54H-44"/>
      <path class="slot" d="M30 76H76"/>
      <circle class="lamp" cx="-70" cy="76" r="3.5"/>
      <Face pleasure={pleasure} is_counting={is_counting}/>
      <Headwear partner={partner}/>
    </g>
  </g>
}

view Face(pleasure: Percent?, is_counting: Bool) {
  live spread = smile(pleasure else 0)

  for x in [-38, 38] {
    <ellipse class="blush" cx={x * 8 / 5} cy="6" rx="13" ry="7" opacity={0.1 + 0.8 * @spread}/>
    <g transform="translate({x} -22)">
      if pleasure == 100 {
        <path class="heart-eye" d={heart}/>
      } else if is_counting {
        <path class="line" d={if x < 0 { "M-8 -8L7 0L-8 8" } else { "M8 -8L-7 0L8 8" }}/>
      } else if (pleasure else 0) >= 50 {
        <path class="line" d="M-11 5Q0 -13 11 5"/>
      } else {
        <rect class="eye" x="-6.5" y="-12" width="13" height="24" rx="6.5"/>
      }
    </g>
  }
  if pleasure is none {
    <path class="line" d="M-25 24q5 -6 10 0t10 0t10 0t10 0t10 0"/>
  } else {
    <path class="mouth" d={mouth(@spread)}/>
  }
  if (pleasure else 0) == 0 {
    <path class="sweat" d="M68 -50q-9 13 -6 18a7 7 0 0 0 12 0q3 -5 -6 -18Z"/>
  }
}

// The mouth goes from a small frown, through a closed smile, to a wide open grin.
fn mouth(spread: F64) -> Text {
  half_width = (18.0 + 28.0 * spread).to_fixed(1)
  corners = (28.0 - 20.0 * spread).to_fixed(1)
  lower_lip = 20.0 + 70.0 * spread
  upper_lip = min(lower_lip, 44.0 - 30.0 * spread)
  "M-{half_width} {corners}Q0 {lower_lip.to_fixed(1)} {half_width} {corners}"
    + "Q0 {upper_lip.to_fixed(1)} -{half_width} {corners}Z"
}

view Neckwear(partner: Partner) {
  match partner {
    :dot => <path
      class="linen"
      d="M0 120C-10 150 -58 146 -50 112L0 110L50 112C58 146 10 150 0 120Z"
    />
    :chip => {
      <path class="linen" d="M-36 110H36L0 190Z"/>
      <path class="trim" d="M0 124L-30 110V140L30 110V140Z"/>
      <circle class="trim" cy="125" r="7"/>
    }
    :ada => <path
      class="trim"
      d="M-52 104Q0 120 52 104L56 126Q44 134 40 134L46 180H18L16 138Q-24 142 -56 126Z"
    />
    :otto => {
      <path class="linen" d="M-36 110H36L0 190Z"/>
      <path class="trim" d="M-10 114H10L5 128L12 168L0 186L-12 168L-5 128Z"/>
    }
    :pearl => <path class="pearls" d="M-44 114Q0 172 44 114"/>
  }
}

view Headwear(partner: Partner) {
  match partner {
    :dot => <g transform="translate(-72 -82) rotate(-22)">
      <path class="trim" d="M0 0C-44 -42 -48 34 0 0C44 -42 48 34 0 0Z"/>
      <circle class="linen" r="8"/>
    </g>
    :chip => {
      <path class="aerial" d="M-34 -126L0 -86L42 -120"/>
      <path class="trim" d="M-18 -83a18 15 0 0 1 36 0Z"/>
      <circle class="trim" cx="-34" cy="-126" r="6"/>
      <circle class="trim" cx="42" cy="-120" r="6"/>
    }
    :ada => <path
      class="trim"
      d="M-104 -68C-126 -96 -70 -116 -26 -116l2 -12h8l-1 12C24 -118 62 -104 52 -82Q-30 -90 -104 -68Z"
    />
    :otto => {
      <path
        class="outfit"
        d="M-44 -88C-44 -140 44 -140 44 -88H66a5 5 0 0 1 0 9H-66a5 5 0 0 1 0 -9Z"
      />
      <path class="trim" d="M-43 -99H43L44 -88H-44Z"/>
    }
    :pearl => <g transform="translate(-80 -76)">
      for turn in 0..5 {
        <ellipse class="trim" cy="-16" rx="11" ry="15" transform="rotate({turn * 72})"/>
      }
      <circle class="linen" r="8"/>
    </g>
  }
}
