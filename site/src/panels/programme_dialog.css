.programme { width: 54rem; max-width: calc(100vw - 1.5rem); }

ol {
  display: grid;
  grid-template-columns: repeat(auto-fill, minmax(min(11rem, 45%), 1fr));
  gap: 0.7rem;
  margin: 0;
  padding: 0;
  list-style: none;
}

li { position: relative; margin: 0; }

.piece {
  display: grid;
  align-content: start;
  justify-content: stretch;
  gap: 0;
  width: 100%;
  height: 100%;
  padding: 0 0 0.5rem;
  overflow: hidden;
  border: 1px solid var(--rule);
  border-radius: 0.7rem;
  background: var(--panel);
  text-align: left;
}

.piece:hover, .piece[aria-current] { border-color: var(--primary-text); }
.piece[aria-current] { box-shadow: 0 0 0 2px var(--primary-text); }
.piece > svg { width: 100%; height: 6.5rem; margin-bottom: 0.4rem; background: #7fb354; }
.piece strong { padding-inline: 0.6rem; font-family: var(--font-heading); font-size: 0.95rem; line-height: 1.25; }
.piece small { padding-inline: 0.6rem; color: var(--muted-foreground); line-height: 1.7; }

.prize { --rosette-size: 2.1rem; position: absolute; top: 0.3rem; right: 0.3rem; display: flex; pointer-events: none; }
.watch { position: absolute; right: 0.15rem; bottom: 0.1rem; }

.remove { position: absolute; bottom: 0.1rem; left: 0.15rem; }

.own { margin-top: 1.1rem; outline: none; }
.own .piece { padding-bottom: 2rem; }
.own header { display: flex; flex-wrap: wrap; align-items: center; gap: 0.5rem; margin-bottom: 0.6rem; }
.own h3 { margin: 0 auto 0 0; font-size: 1.2rem; }
