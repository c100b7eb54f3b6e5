// The scenery behind the green. It's centred on x = 0, and runs far past both sides of the
// picture, so that it fills a frame of any shape.

const flag_colors: List<Literal> = ["#e2483d", "#fffdf6", "#3b82d6", "#ffd95a"]

pub view Village() {
  <defs>
    <linearGradient id="sky" gradientUnits="userSpaceOnUse" x1="0" y1="-200" x2="0" y2="-60">
      <stop offset="0" stop-color="#9fd3ee"/>
      <stop offset="1" stop-color="#f3f6df"/>
    </linearGradient>
  </defs>
  <rect x="-2000" y="-1500" width="4000" height="1450" fill="url(#sky)"/>
  for x in [-560, -330, -60, 130, 400] { <Cloud x={x} y={-138 + x.abs() % 17}/> }
  <path
    d="M-2000 -50V-80H-900q150 -50 300 0t300 -8t300 0t300 -4t300 0t300 8H2000V-50z"
    fill="#b7d592"
  />
  for x in [-620, -520, -440, -290, -95, 75, 268, 420, 500, 610] {
    <Tree x={x} size={22 + x.abs() % 9}/>
  }
  <g stroke="#5a4c3d" stroke-width="1" stroke-linejoin="round">
    <Cottage x={-365}/>
    <Church x={-190}/>
    <Cottage x={-8}/>
    <Pub x={172}/>
    <Cottage x={345}/>
  </g>
  <path d="M-2000 -54H2000" stroke="#4f8a42" stroke-width="12"/>
  <path
    d="M-2000 -59H2000"
    stroke="#4f8a42"
    stroke-width="17"
    stroke-linecap="round"
    stroke-dasharray="3 13"
  />
  for span in -4..=4 { <Bunting x={span * 180}/> }
}

view Cloud(x: Int, y: Int) {
  <path
    d="M{x} {y}a8 8 0 0 1 7 -12a13 13 0 0 1 24 -3a10 10 0 0 1 14 15z"
    fill="#ffffff"
    opacity="0.85"
  />
}

view Tree(x: Int, size: Int) {
  <g transform="translate({x} -60)">
    <rect x="-3" y="-20" width="6" height="22" fill="#7a5a3a"/>
    <circle cy={-12 - size} r={size} fill="#69a552"/>
    <circle cx={-size / 2} cy={-size} r={size * 2 / 3} fill="#5b9749"/>
    <circle cx={size / 2} cy={-size - 2} r={size * 2 / 3} fill="#78b25c"/>
  </g>
}

view Church(x: Int) {
  <g transform="translate({x} -60)">
    <path d="M-14 0v-28h68v28z" fill="#e5d6b4"/>
    <path d="M-14 -28v-17h60l12 17z" fill="#8d8a94"/>
    <path d="M-46 0v-78h7v5h6v-5h7v5h6v-5h7v78z" fill="#dccba5"/>
    <circle cx="-29.5" cy="-56" r="7" fill="#3f5f8f"/>
    <path d="M-29.5 -61v5h4" fill="none" stroke="#ffd95a"/>
    for left in [-33, -2, 16, 34] { <path d="M{left} -10v-10q4 -8 8 0v10z" fill="#6d7f9c"/> }
  </g>
}

view Cottage(x: Int) {
  <g transform="translate({x} -60)">
    <rect x="12" y="-56" width="8" height="16" fill="#b9694a"/>
    <rect x="-30" y="-26" width="60" height="26" fill="#fbe9dc"/>
    <path d="M-36 -23q2 -22 14 -24h44q12 2 14 24q-36 -5 -72 0z" fill="#d2ab5f"/>
    for left in [-21, 11] {
      <rect x={left} y="-19" width="10" height="9" fill="#8fb6cf"/>
    }
  </g>
}

view Pub(x: Int) {
  <g transform="translate({x} -60)">
    <rect x="-34" y="-74" width="9" height="20" fill="#b9694a"/>
    <rect x="-46" y="-44" width="92" height="44" fill="#fffaf0"/>
    <path
      d="M-46 -23h92M-23 -44v21M0 -44v21M23 -44v21M-46 -44l23 21M46 -44l-23 21"
      fill="none"
      stroke-width="2"
    />
    <path d="M-52 -43l12 -21h80l12 21z" fill="#b5573e"/>
    for left in [-36, 20] {
      <rect x={left} y="-19" width="16" height="10" fill="#ffd98a"/>
    }
    <rect x="-6" y="-19" width="12" height="19" fill="#2f613d"/>
    <path d="M-46 -38h-20" stroke-width="2"/>
    <rect x="-64" y="-36" width="14" height="15" fill="#2f613d"/>
    <path d="M-61 -25q1 -8 4 -8t4 8z" fill="#ffd95a" stroke="none"/>
  </g>
}

// One swag of flags. They hang on the same parabola that the string follows.
view Bunting(x: Int) {
  <g transform="translate({x - 90} -152)">
    <path d="M0 0q90 36 180 0" fill="none" stroke="#5a4c3d" stroke-width="0.8"/>
    for flag in 0..8 {
      along = (F64(flag) + 0.5) / 8.0
      <path
        d="M-6 0h12l-6 13z"
        transform="translate({along * 180.0} {72.0 * along * (1.0 - along)}) rotate({22.0 - 44.0 * along})"
        fill={flag_colors[flag % 4]}
      />
    }
  </g>
}

// Daisies grow round the green, which hides any that would be under it.
pub view Daisies() {
  for i in 0..90 {
    <g transform="translate({i * 397 % 1300 - 650} {i * i * 53 % 560 - 36})">
      <path
        d="M7 5l-2 -6M10 5v-8M13 5l2 -6"
        stroke="#6a9f45"
        stroke-width="1.5"
        stroke-linecap="round"
      />
      <circle
        r="2.3"
        fill="#ffd95a"
        stroke={if i % 3 == 0 { "#ffe680" } else { "#ffffff" }}
        stroke-width="2"
      />
    </g>
  }
}
