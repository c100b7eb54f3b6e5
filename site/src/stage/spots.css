.spot { fill: transparent; stroke-width: 4; outline: none; cursor: pointer; touch-action: manipulation; }
.spot.held { fill: #ffe27a55; stroke: #ffe27a; }
.spot:focus-visible { stroke: #2d2620; }

@media (hover: hover) {
  .spot:hover:not(.held) { fill: #ffffff44; }
}
