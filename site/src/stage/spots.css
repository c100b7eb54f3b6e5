.reach { fill: transparent; touch-action: manipulation; }
.aiming { cursor: pointer; }
