.spot { fill: transparent; stroke-width: 4; outline: none; touch-action: manipulation; }
.spot.hovered { fill: #ffffff44; }
.spot.held { fill: #ffe27a55; stroke: #ffe27a; }
.spot:focus-visible { stroke: #2d2620; }
