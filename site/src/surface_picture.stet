// Two pictures of the surface at night. They show nothing of the shaft.

const coats: [Literal] = [
  "#5b8def", "#58b77a", "#b48cf2", "#e9789f", "#4fc1c9", "#d9a441", "#c9cfd8",
]

// The mouth of the cave, with the crew on the rope.
pub view SurfacePicture(crew_size: Int, is_tugged: Bool) {
  <svg
    class="surface"
    viewBox="0 0 800 170"
    preserveAspectRatio="xMidYMax slice"
    aria-hidden="true"
  >
    <Sky/>
    <Moon/>
    <path d="M0 132 Q150 124 290 132 H800 V170 H0 Z" fill="#22312f"/>
    <ellipse cx="270" cy="146" rx="66" ry="17" fill="#03050a" stroke="#545267" stroke-width="5"/>
    <path
      d="M0 140 Q120 132 212 140 q12 4 14 20 h14 q-2 -18 -22 -27 Q120 124 0 133 Z"
      fill="#3c9cc4"
      opacity="0.8"
    />
    <path
      d="M198 150 L270 42 L342 150"
      fill="none"
      stroke="#8a6d4f"
      stroke-width="6"
      stroke-linecap="round"
    />
    <g class="team" class.tugged={is_tugged}>
      for i in 0..crew_size { <Hauler x={400 + 46 * i} coat={coats[i % coats.size]}/> }
      <path d="M270 163 V56 L378 112 H{420 + 46 * (crew_size - 1)} q14 4 12 28" class="line"/>
    </g>
    <circle cx="273" cy="56" r="8" fill="#c9cfd8" stroke="#545267" stroke-width="3"/>
  </svg>
}

// The party round its fire. This is wider, to leave room for a title.
pub view CampPicture(party_size: Int) {
  <svg
    class="surface"
    viewBox="-500 0 1300 170"
    preserveAspectRatio="xMaxYMax slice"
    aria-hidden="true"
  >
    <g transform="translate(1 0) scale(-1 1)"><Sky/></g>
    <Sky/>
    <Moon/>
    <rect x="-500" y="132" width="1300" height="38" fill="#22312f"/>
    <path d="M680 146 L730 78 L786 146 Z" fill="#c9573f"/>
    <path d="M712 146 L730 100 L746 146 Z" fill="#3a1c18"/>
    <ellipse cx="540" cy="150" rx="130" ry="14" fill="#f5b041" opacity="0.12"/>
    for seat in 0..party_size {
      side = if seat % 2 == 0 { 1 } else { -1 }
      <g transform="translate({540 + side * (42 + 26 * (seat / 2))} {142 - 2 * (seat / 2)}) scale({side} 1)">
        <Sitter coat={coats[seat % coats.size]}/>
      </g>
    }
    <path
      d="M524 153 L556 146 M524 146 L556 153"
      stroke="#8a6d4f"
      stroke-width="5"
      stroke-linecap="round"
    />
    <g class="fire">
      <path d="M540 108 Q562 134 550 146 H530 Q518 132 531 122 Q536 126 540 108" fill="#f07a3a"/>
      <path d="M541 127 Q550 140 545 146 H535 Q532 138 541 127" fill="#ffe08a"/>
    </g>
  </svg>
}

view Moon() {
  <path d="M590 20 a18 18 0 1 0 22 24 a15 15 0 0 1 -22 -24" fill="#fff3c4"/>
}

view Sky() {
  <rect width="800" height="170" fill="#141c2b"/>
  for star in 1..=36 {
    <circle
      cx={star * 211 % 800}
      cy={star * star * 7 % 80 + 4}
      r={0.7 + F64(star % 3) * 0.3}
      fill="#dfe8ff"
      opacity="0.7"
    />
  }
  <path
    d="M0 110 L70 62 L130 98 L190 76 L300 122 L420 84 L500 108 L660 58 L740 100 L800 80 V170 H0 Z"
    fill="#1c2638"
  />
}

// One of the crew, leaning back on the rope.
view Hauler(x: Int, coat: Literal) {
  <g class="hauler" transform="translate({x} 116)" stroke-linecap="round" stroke-linejoin="round">
    <path d="M0 8 L-10 16 L-14 27 M2 8 L3 18 L9 27" fill="none" stroke="#47536b" stroke-width="6"/>
    <path d="M6 -10 L1 5" stroke={coat} stroke-width="14"/>
    <path d="M4 -11 L-14 -4" stroke={coat} stroke-width="5"/>
    <Head x={9} y={-23}/>
  </g>
}

view Sitter(coat: Literal) {
  <g stroke-linecap="round" stroke-linejoin="round">
    <path d="M0 4 L-11 -3 L-16 8" fill="none" stroke="#47536b" stroke-width="6"/>
    <path d="M0 -12 V2" stroke={coat} stroke-width="14"/>
    <Head x={-1} y={-25}/>
  </g>
}

view Head(x: Int, y: Int) {
  <g transform="translate({x} {y})">
    <circle r="7" fill="#f0c39a"/>
    <path d="M-8.5 -1 A8.5 9 0 0 1 8.5 -1 Z" fill="#f5b041"/>
  </g>
}
