.facing {
  fill: color-mix(in srgb, currentColor 45%, white);
  stroke: currentColor;
  stroke-linejoin: round;
  stroke-width: 2.5;
}

.name-tag rect { fill: currentColor; stroke: #fffdf6; stroke-width: 1.2; }
.name-tag text { fill: white; font-size: 11.5px; font-weight: 700; text-anchor: middle; }

.thought circle { fill: #fffdf6; stroke: currentColor; stroke-width: 1.3; }
.waiting { stroke: currentColor; stroke-linecap: round; stroke-width: 3; }
