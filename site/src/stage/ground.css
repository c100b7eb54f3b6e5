.outline {
  fill: #fffdf6c0;
  stroke: currentColor;
  stroke-dasharray: 7 5;
  stroke-linejoin: round;
  stroke-width: 3;
}

.met .outline { fill: #ffe27a; stroke-dasharray: none; }

.label { fill: currentColor; font-size: 25px; font-weight: 700; text-anchor: middle; }
.met .label { display: none; }

.covered .label {
  paint-order: stroke;
  stroke: #fffdf6;
  stroke-linejoin: round;
  stroke-width: 6;
  translate: 35px 13px;
  scale: 0.6;
}
