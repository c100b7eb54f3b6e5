import ../rules/award { Award }

pub view Rosette(award: Award) {
  <svg class="rosette" viewBox="-24 -24 48 62" role="img" aria-label={award.title}>
    <path d="M-3 8L-8 37l-5 -6l-7 2L-13 4z" fill="#c9302c"/>
    <path d="M3 8L8 37l5 -6l7 2L13 4z" fill="#1f62c4"/>
    for petal in 0..12 {
      <circle cy="-16" r="6" transform="rotate({petal * 30})" fill={award.color}/>
    }
    <circle r="14" fill={award.color} stroke="#fffdf6" stroke-width="2"/>
    <path d="M-7 4q2 -2 2 -6a5 5 0 0 1 10 0q0 4 2 6zM-2 5.5a2 2 0 0 0 4 0z" fill="#fffdf6"/>
  </svg>
}
