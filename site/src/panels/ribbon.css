.ribbon { display: flex; align-items: center; gap: 1rem; padding-inline: 1rem 0.6rem; outline: none; }

.caption { flex: none; width: 10.5rem; color: var(--muted-foreground); font-size: 0.8rem; line-height: 1.35; }
.caption strong { display: block; color: var(--foreground); font: 700 1.1rem/1.5 var(--font-heading); }

.frame { position: relative; flex: 1; min-width: 0; }

/* The latest call is on the right, and the older ones scroll away to the left. */
ol {
  display: flex;
  flex-direction: row-reverse;
  margin: 0;
  padding: 0.65rem 0 0.4rem;
  overflow-x: auto;
  list-style: none;
  outline-offset: -2px;
  scrollbar-width: thin;

  /* A call that gets the focus is scrolled clear of the lists at the edges, ring and all. */
  scroll-padding-inline: 5.8rem;
}

li { display: grid; flex: none; grid-template-rows: 2.5rem 1.75rem 1rem; justify-items: center; width: 3.6rem; margin: 0; }
li > small { color: var(--muted-foreground); font-size: 0.7rem; line-height: 1.3; white-space: nowrap; }

.tile {
  --icon-size: 1.5rem;
  position: relative;
  display: grid;
  place-items: center;
  width: 3.2rem;
  border: 1.5px dashed var(--rule);
  border-radius: 0.55rem;
  color: var(--muted-foreground);
  font-size: 0.75rem;
}

.tile.next { border-color: var(--primary-text); color: var(--primary-text); font-weight: 700; }
.tile.called { border: 0; background: var(--bottle-green); color: #fffdf6; touch-action: manipulation; }
.tile.called:hover { background: #3a7449; }
.tile.called[aria-expanded="true"] { box-shadow: 0 0 0 3px #e3a81c; }
.tile small { position: absolute; top: 0.1rem; left: 0.25rem; color: inherit; font-size: 0.6rem; }

/* A disabled button would hide a click from the ribbon, which then couldn't refuse the focus. */
.tile.called:disabled { opacity: 1; pointer-events: none; }

/* Up to six can share a lag, so their tokens overlap when they must. */
.tokens { display: grid; grid-auto-columns: minmax(0, 1.5rem); grid-auto-flow: column; place-items: end center; max-width: 3rem; }

/* All six can be past one edge, and their rows then shrink to fit. */
.edge {
  position: absolute;
  top: 0;
  display: grid;
  grid-auto-rows: minmax(0, 1.4rem);
  align-content: center;
  gap: 1px;
  height: 6.3rem;
  padding: 0.15rem 0.2rem;
  background: var(--panel);
  pointer-events: none;
}

/* The lists let a swipe through to the ribbon. These keep a press from the calls that they hide. */
.frame:has(.edge.right) ol::before,
.frame:has(.edge.left) ol::after { content: ""; position: sticky; z-index: 1; flex: none; width: 5.4rem; }
ol::before { right: 0; margin-left: -5.4rem; }
ol::after { left: 0; margin-right: -5.4rem; }

.edge.left { left: 0; border-right: 1px solid var(--rule); }
.edge.right { right: 0; border-left: 1px solid var(--rule); }
.edge p { align-content: center; border-radius: 0.7rem; color: white; font-size: 0.72rem; line-height: 1; text-align: center; white-space: nowrap; }

@media (max-width: 56rem) {
  .ribbon { padding-inline: 0.4rem; }
  .caption { display: none; }
}
