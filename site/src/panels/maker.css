.keeping { display: grid; grid-template-columns: minmax(0, 1fr) auto; align-items: end; gap: 0.4rem 0.5rem; }
.keeping p { grid-column: 1 / -1; font-size: 0.875rem; }

.commentary.refusal { padding-left: 0.6rem; border-left: 4px solid #c9302c; font-style: normal; font-weight: 700; }
