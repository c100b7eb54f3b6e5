@import "stet/look";
@import "./motion.css";

@palette { color: #2f613d; gray: warm }

:root {
  --radius: 0.7rem;
  --font-heading: "Iowan Old Style", "Palatino Linotype", Palatino, Georgia, "Liberation Serif", serif;
  --paper: light-dark(#f6efdd, #1b1f19);
  --panel: light-dark(#fffcf3, #272c24);
  --rule: light-dark(#e0d4b6, #424939);
  --bottle-green: #2f613d;
}

body { background: var(--paper); }

h1, h2, p { margin: 0; }
h1, h2, h3 { font-family: var(--font-heading); }

.page {
  display: flex;
  flex-direction: column;
  gap: 0.75rem;
  max-width: 90rem;
  height: 100dvh;
  min-height: 40rem;
  margin-inline: auto;
  padding: 0.75rem 1.25rem 1.25rem;
  outline: none;
}

.masthead { display: flex; align-items: center; gap: 0.25rem; }
.masthead hgroup { display: flex; flex-wrap: wrap; align-items: baseline; gap: 0 0.8rem; margin-right: auto; }
.masthead h1 { font-size: 1.7rem; }
.masthead p { color: var(--muted-foreground); font: italic 1rem var(--font-heading); }

main {
  display: grid;
  flex: 1;
  grid-template: "scene heading" auto "scene desk" minmax(0, 1fr) / minmax(0, 1fr) 23rem;
  gap: 0.9rem 1.5rem;
  min-height: 0;
}

.scene {
  display: flex;
  flex-direction: column;
  grid-area: scene;
  overflow: hidden;
  border: 1px solid var(--rule);
  border-radius: 1rem;
  background: var(--panel);
}

.stage { flex: 1; width: 100%; min-height: 0; background: #7fb354; user-select: none; }

.heading { display: grid; grid-area: heading; grid-template-columns: 1fr auto; gap: 0.4rem 0.75rem; }
.heading h2 { font-size: 1.6rem; line-height: 1.15; }

/* A player's title keeps its spaces, and may be one long word. */
.title { overflow-wrap: anywhere; white-space: pre-wrap; }

.advice { grid-column: 1 / -1; line-height: 1.4; }

.eyebrow {
  color: var(--muted-foreground);
  font-size: 0.75rem;
  font-weight: 600;
  letter-spacing: 0.07em;
  text-transform: uppercase;
}

.tally { display: grid; align-content: end; text-align: right; line-height: 1.2; }
.tally strong { font-family: var(--font-heading); font-size: 1.35rem; }
.tally span { color: var(--muted-foreground); font-size: 0.85rem; }

.desk { display: flex; flex-direction: column; grid-area: desk; gap: 0.8rem; min-width: 0; }

.remarks { display: flex; align-items: center; gap: 0.5rem; min-height: 2.75rem; }
.remarks button { flex: none; }
.commentary { flex: 1; font: italic 1rem/1.3 var(--font-heading); }
.commentary:is(.hint, .refusal) { padding-left: 0.6rem; font-style: normal; font-weight: 700; }
.commentary.hint { border-left: 4px solid #e3a81c; }
.commentary.refusal { border-left: 4px solid #c9302c; }

.toast, dialog.confirm { overflow-wrap: anywhere; }

.offer [role="menuitemradio"] { --icon-size: 1.4rem; min-height: 2.75rem; font-size: 1rem; }
.offer [aria-checked="true"] { font-weight: 700; }

/* A phone on its side has no room for four rows, above the ribbon or below it. */
@media (max-height: 32rem) {
  .offer [role="menu"] { display: grid; grid-template-columns: 1fr 1fr; white-space: nowrap; }
}

.tip { color: var(--muted-foreground); font-size: 0.8rem; }

@media (hover: none), (max-height: 44rem) {
  .tip.for-keys { display: none; }
}

@media (hover: hover) {
  .tip.for-fingers { display: none; }
}

.panel { padding: 0.6rem 0.9rem; border: 1px solid var(--rule); border-radius: 1rem; background: var(--panel); }
.panel > header { display: flex; align-items: baseline; justify-content: space-between; margin-bottom: 0.35rem; }
.panel > header h3 { margin: 0; font-size: 1.1rem; }
.panel > header p { color: var(--muted-foreground); font-size: 0.85rem; }

dialog { background: var(--paper); }
.dialog-top { display: flex; align-items: center; gap: 0.75rem; margin-bottom: 0.75rem; }
.dialog-top h2 { margin: 0; font-size: 1.4rem; }
.dialog-top button { margin-left: auto; }

.rosette { flex: none; width: var(--rosette-size, 1.6rem); }
.call-icon { flex: none; width: var(--icon-size, 1.15em); height: var(--icon-size, 1.15em); }

/* A narrow screen has one column, with the buttons right under the green. */
@media (max-width: 56rem) {
  .page { height: auto; max-width: 42rem; gap: 0.4rem; padding: 0.4rem 0.6rem 1.5rem; }
  .masthead h1 { font-size: 1.2rem; }
  main { grid-template: "heading" "scene" "desk" / minmax(0, 1fr); gap: 0.6rem; }
  .heading h2 { font-size: 1.3rem; }
  .advice { font-size: 0.875rem; }
  .stage { flex: none; max-height: max(48svh, 14rem); }
}
