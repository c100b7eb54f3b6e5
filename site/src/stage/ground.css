.outline {
  fill: #fffdf6c0;
  stroke: currentColor;
  stroke-dasharray: 7 5;
  stroke-linejoin: round;
  stroke-width: 3;
}

.met .outline { fill: #ffe27a; stroke-dasharray: none; }

.label { fill: currentColor; font-size: 25px; font-weight: 700; text-anchor: middle; }

.mark-tag rect { fill: #fffdf6; stroke: currentColor; stroke-width: 2; }
.mark-tag.met rect { fill: #ffe27a; }
