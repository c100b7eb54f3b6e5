.pad {
  display: grid;
  grid-template: "undo hop again" "left back right" / 1fr 1fr 1fr;
  gap: 0.6rem 0.5rem;
}

button {
  flex-direction: column;
  gap: 0.1rem;
  height: 4rem;
  padding: 0;
  touch-action: manipulation;
}

.call {
  --icon-size: 1.7rem;
  border: 0;
  background: var(--bottle-green);
  box-shadow: 0 3px 0 #173321;
  color: #fffdf6;
  font-weight: 600;
  -webkit-touch-callout: none;
  -webkit-user-select: none;
  user-select: none;
}

.call:hover { background: #3a7449; }
.call:active { translate: 0 2px; box-shadow: 0 1px 0 #173321; }

.call-hop { grid-area: hop; }
.call-back { grid-area: back; }
.call-left { grid-area: left; }
.call-right { grid-area: right; }
.undo { grid-area: undo; }
.again { grid-area: again; }

.undo, .again { flex-direction: row; align-self: center; gap: 0.35rem; height: 2.75rem; background: var(--panel); }
