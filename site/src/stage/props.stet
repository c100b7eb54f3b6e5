// The things on the green that dancers can't hop through. Each stands on the origin.
import ../rules/green { Prop }

pub view Picture(prop: Prop) {
  <ellipse cy="10" rx="32" ry="12" fill="#1d3a12" opacity="0.22"/>
  <g stroke="#2d2620" stroke-width="1.3" stroke-linejoin="round" stroke-linecap="round">
    match prop {
      :maypole => <Maypole/>
      :barrel => <Barrel/>
      :sheep => <Sheep/>
    }
  </g>
}

view Maypole() {
  <g fill="none" stroke-width="3">
    <path d="M0 -58Q-10 -14 -36 8" stroke="#e2483d"/>
    <path d="M0 -58Q10 -14 36 8" stroke="#3b82d6"/>
  </g>
  <rect x="-4" y="-62" width="8" height="74" rx="3" fill="#fffdf6"/>
  <path d="M-3 -42l6 -5M-3 -28l6 -5M-3 -14l6 -5M-3 0l6 -5" stroke="#e2483d" stroke-width="3"/>
  <g fill="none" stroke-width="3">
    <path d="M0 -58Q-5 -8 -19 21" stroke="#ffd95a"/>
    <path d="M0 -58Q5 -8 19 21" stroke="#ff8fa3"/>
  </g>
  <ellipse cy="-56" rx="15" ry="5" fill="#3f8a3c"/>
  <path d="M-10 -56h0M0 -54h0M10 -56h0" stroke="#ffffff" stroke-width="4.5"/>
  <circle cy="-65" r="4.5" fill="#ffd95a"/>
}

view Barrel() {
  <path d="M-18 -32q-9 22 0 43q18 9 36 0q9 -21 0 -43z" fill="#a9703c"/>
  <path d="M-7 -27q-4 21 0 41M7 -27q4 21 0 41" fill="none" opacity="0.4"/>
  <path d="M-21 -20q21 9 42 0M-21 1q21 9 42 0" fill="none" stroke="#4b4640" stroke-width="3.5"/>
  <ellipse cy="-32" rx="18" ry="6.5" fill="#cf9a5e"/>
  <path d="M5 -43h4v6h-4" fill="none"/>
  <rect x="-6" y="-46" width="11" height="14" rx="2" fill="#e9a825"/>
  <rect x="-7" y="-49" width="13" height="5" rx="2.5" fill="#ffffff"/>
}

view Sheep() {
  <path d="M-15 0v12M-7 2v12M8 2v12M16 0v12" stroke-width="4"/>
  <path
    d="M-22 -2a8 8 0 0 1 -3 -15a9 9 0 0 1 13 -9a9 9 0 0 1 16 -1a9 9 0 0 1 16 5a9 9 0 0 1 4 17a8 8 0 0 1 -14 7a9 9 0 0 1 -16 1a9 9 0 0 1 -16 -5z"
    fill="#faf6ea"
  />
  <g transform="translate(23 -17)">
    <ellipse rx="14" ry="3" cy="-4" fill="#3d3632"/>
    <ellipse rx="7.5" ry="10" fill="#3d3632"/>
    <ellipse rx="6" ry="3.5" cy="-9" fill="#faf6ea"/>
    <path d="M-3 -1h0M3 -1h0" stroke="#ffffff" stroke-width="2.6"/>
  </g>
}
