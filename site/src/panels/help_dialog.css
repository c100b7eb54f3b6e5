.help { width: 40rem; max-width: calc(100vw - 1.5rem); }

section { display: flex; align-items: center; gap: 1rem; margin-top: 0.8rem; }
section svg { flex: none; width: clamp(5rem, 22vw, 7.5rem); border-radius: 0.7rem; background: #a9d374; }
h3 { margin: 0; font-size: 1.1rem; }

.keys { margin-top: 1rem; padding-top: 0.8rem; border-top: 1px solid var(--rule); }
.keys :global(dl) { display: block; columns: 2; column-gap: 2.5rem; margin: 0; }
