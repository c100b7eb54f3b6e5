.tools { display: grid; grid-template-columns: repeat(3, 1fr); gap: 0.5rem; }
.tools button { gap: 0.35rem; height: 2.9rem; padding: 0; background: var(--panel); }
.tools button[aria-pressed="true"] { background: var(--bottle-green); color: #fffdf6; }
.prop { flex: none; width: 2rem; height: 2.2rem; }

.counts { display: grid; grid-template-columns: auto 1fr; align-items: center; justify-items: start; gap: 0.5rem 1rem; }
.counts button { width: 2.9rem; height: 2.4rem; }

.onward { flex: none; height: 2.75rem; }
