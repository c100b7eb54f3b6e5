// The melodeon player, who sits on a bale at the back of the green.

pub view Musician() {
  <g stroke="#2d2620" stroke-width="1" stroke-linejoin="round" stroke-linecap="round">
    <rect x="-23" y="-18" width="46" height="18" rx="4" fill="#e3c36a"/>
    <path d="M-15 -18v18M15 -18v18" opacity="0.4"/>
    <path d="M-6 -18v17h-3M6 -18v17h3" fill="none" stroke-width="6"/>
    <rect x="-10" y="-39" width="20" height="24" rx="6" fill="#2f613d"/>
    <circle cy="-46" r="9" fill="#eebd98"/>
    <path d="M-5.5 -46q2 2 4 0M1.5 -46q2 2 4 0M-2.5 -41.5q2.5 2 5 0" fill="none"/>
    <path d="M-12 -51h24M-7 -52v-11h14v11z" fill="#2d2620" stroke-width="2"/>
    <path d="M6 -54q7 -6 6 -14" fill="none" stroke="#e2483d" stroke-width="2.5"/>
    <g class="bellows">
      <rect x="-11" y="-33" width="22" height="14" fill="#fffdf6"/>
      <path d="M-6.6 -33v14M-2.2 -33v14M2.2 -33v14M6.6 -33v14"/>
      for side in [-1, 1] {
        <rect x={side * 13 - 3} y="-34" width="6" height="16" rx="1" fill="#c9302c"/>
        <circle cx={side * 17} cy="-26" r="2.6" fill="#eebd98"/>
      }
    </g>
  </g>
}
