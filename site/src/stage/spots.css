.reach, .spot { fill: transparent; touch-action: manipulation; }
.aiming { cursor: pointer; }

.spot { stroke-width: 4; outline: none; }
.spot.hovered { fill: #ffffff44; }
.spot.held { fill: #ffe27a55; stroke: #ffe27a; }
.spot:focus-visible { stroke: #2d2620; }
