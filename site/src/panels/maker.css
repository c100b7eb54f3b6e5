.keeping { display: grid; grid-template-columns: minmax(0, 1fr) auto; align-items: end; gap: 0.4rem 0.5rem; }
.keeping button { align-self: end; }
.keeping p { grid-column: 1 / -1; font-size: 0.875rem; }
