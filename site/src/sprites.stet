// The small figures in a picture of the shaft.

// The origin is at the caver's waist.
pub view Caver(is_lit: Bool, was_bumped: Bool) {
  <g class="caver" class.bumped={was_bumped}>
    <path d="M0 -34 V0" stroke="#ecd9b0" stroke-width="3"/>
    <g fill="none" stroke-linecap="round" stroke-linejoin="round">
      <path d="M-3 8 L-10 17 L-6 27 M3 8 L9 17 L6 27" stroke="#3f6fb5" stroke-width="7"/>
      <path d="M0 -5 V6" stroke="#e5533d" stroke-width="16"/>
      <path d="M-7 -7 L-15 -18 L-3 -32 M7 -6 L16 2" stroke="#e5533d" stroke-width="5.5"/>
    </g>
    <path d="M-8 8 H8" stroke="#ecd9b0" stroke-width="2.5"/>
    <circle cy="-18" r="7.5" fill="#f0c39a"/>
    <path d="M-9.5 -19 A9.5 10 0 0 1 9.5 -19 Z" fill="#f5b041"/>
    if is_lit { <circle cx="3" cy="-23" r="9" fill="#fff3c4" opacity="0.3"/> }
    <circle cx="3" cy="-23" r="3" fill={if is_lit { "#fffbe8" } else { "#444" }}/>
  </g>
}

// These two fill the air of one level, whose origin is the top left corner of the ledge above.
pub view Bats() {
  <g class="bats">
    for (x, y) in [(88, 66), (128, 98), (176, 60), (246, 100), (262, 62), (318, 92), (340, 58)]
        key x {
      <g transform="translate({x} {y})">
        <path d="M0 -2 L-2 -7 L-4 -2 Q-11 -10 -19 -5 Q-14 -2 -14 4 Q-9 0 -7 6 Q-3 3 0 9 Q3 3 7 6 Q9 0 14 4 Q14 -2 19 -5 Q11 -10 4 -2 L2 -7 Z"/>
      </g>
    }
  </g>
}

pub view LooseRock() {
  <g class="loose-rock">
    for (x, y) in [(72, 60), (114, 88), (178, 56), (242, 80), (284, 54), (306, 98), (352, 66)]
        key x {
      <g transform="translate({x} {y}) rotate({x})">
        <path d="M-8 -3 L-2 -8 L7 -5 L8 4 L0 8 L-7 5 Z"/>
      </g>
      <line x1={x} x2={x} y1={y - 24} y2={y - 14}/>
    }
  </g>
}

// The pool at the bottom, and the crystals that the party has come for.
pub view Floor(y: F64) {
  <g class="floor" transform="translate(0 {y})">
    <rect x="-420" width="1260" height="400" fill="#3a3a48"/>
    <ellipse cx="296" cy="3" rx="78" ry="13" fill="#3c9cc4"/>
    <ellipse cx="298" cy="0" rx="38" ry="5" fill="#bfefff" opacity="0.6"/>
    for x in [70, 176] {
      <g transform="translate({x} 2)" fill="#9be8e0" stroke="#e2fffb" stroke-linejoin="round">
        <path
          d="M-6 0 L-19 -14 L-18 -24 L-9 -20 L0 0 Z M2 0 L12 -22 L20 -25 L21 -16 L10 0 Z"
          opacity="0.7"
        />
        <path d="M-5 0 L-6 -30 L0 -39 L6 -30 L5 0 Z"/>
      </g>
    }
  </g>
}
