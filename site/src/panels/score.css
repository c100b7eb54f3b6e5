.score { display: flex; margin-top: 0.5rem; }
.beats { flex: 1; min-width: 0; overflow-x: auto; scrollbar-width: thin; }
svg { display: block; flex: none; max-width: none; }

text { text-anchor: middle; }
.initial { fill: white; font-size: 11px; font-weight: 700; }
.count { fill: var(--muted-foreground); font-size: 10px; }
.rest { fill: var(--muted-foreground); }
.arrow { color: #2d2620; }
.playhead { fill: none; stroke: var(--foreground); stroke-width: 2; }

.tint-hop { fill: #bfe39a; }
.tint-back { fill: #dcc9f0; }
.tint-left { fill: #b5dcf5; }
.tint-right { fill: #fbd5b0; }

.bump { --mark: #c9302c; fill: var(--mark); }
.clash { --mark: #f2b71e; fill: var(--mark); stroke: #2d2620; stroke-width: 0.8; }

.legend { display: flex; gap: 1rem; padding-left: 1.75rem; color: var(--muted-foreground); font-size: 0.75rem; }
.legend span::before { content: ""; display: inline-block; width: 0.55rem; height: 0.55rem; margin-right: 0.3rem; background: var(--mark); }
.legend .clash::before { border-radius: 50%; }
