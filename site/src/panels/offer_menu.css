p { grid-column: 1 / -1; padding: 0.3rem 0.6rem; font: 700 1.1rem var(--font-heading); }
