<svg xmlns="http://www.w3.org/2000/svg" viewBox="-12 -12 24 24">
  <circle r="12" fill="#2f613d"/>
  <path d="M-7 4q2 -2 2 -6a5 5 0 0 1 10 0q0 4 2 6zM-2 5.5a2 2 0 0 0 4 0z" fill="#ffd95a"/>
</svg>
