// The villagers who stand on both sides of the green. They're duller than the dancers, and smaller,
// so that nobody takes them for part of the puzzle.

const coats: List<Literal> = ["#8c7a5b", "#5f7585", "#a9806f", "#66795a", "#8a7488"]
const skins: List<Literal> = ["#f2c9a6", "#9a6543", "#dfae85"]
const hairs: List<Literal> = ["#3a2a1e", "#c8c4bb", "#8a5a2b", "#26201c"]

// How far out from the edge of the green each onlooker stands, and how far down it.
const places: List<(Int, Int)> = [
  (150, 20), (52, 46), (80, 58), (190, 110), (216, 122), (118, 150), (50, 200), (170, 236),
  (74, 268), (104, 280),
]

pub view Crowd(green_width: Int) {
  for i, (out, down) in places key i {
    <g transform="translate({-out} {down})"><Onlooker look={i}/></g>
    <g transform="translate({green_width + out} {down + 14 - 9 * (i % 3)}) scale(-1 1)">
      <Onlooker look={i + 7}/>
    </g>
  }
}

view Onlooker(look: Int) {
  skin = skins[look % skins.size]

  <g transform="scale({if look % 4 == 2 { 0.72 } else { 1.0 }})">
    <ellipse rx="13" ry="4" fill="#1d3a12" opacity="0.18"/>
    <g
      class="onlooker"
      style.animation-delay="{look * 70 % 300}ms"
      stroke="#463d33"
      stroke-width="0.9"
      stroke-linecap="round"
    >
      <path d="M-4 -12v11h2M4 -12v11h2" fill="none" stroke-width="4"/>
      <path d="M-10 -10q-1 -25 10 -25t10 25z" fill={coats[look % coats.size]}/>
      <circle cx="8" cy="-21" r="2.5" fill={skin}/>
      <circle cy="-41" r="8.5" fill={skin}/>
      <path d="M8 -44a8.5 8.5 0 1 0 -13 10q2 -5 2 -9q6 1 11 -1z" fill={hairs[look % hairs.size]}/>
      <path d="M2 -40.5h0M6 -40.5h0" stroke-width="2"/>
      <path d="M2 -36.5q2 1.5 3.5 0" fill="none"/>
    </g>
  </g>
}
