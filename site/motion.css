/* How the dancers move. --dx and --dy are the way from where one was to where they made for. */

.finished .hanky-arm { rotate: 110deg; }
.finished .stick-arm { rotate: -18deg; translate: 0 -3px; }

@media (prefers-reduced-motion: no-preference) {
  :is(.hops, .hops_back) .travel { animation: arrive 0.42s ease-in-out; }
  .bumps .travel { animation: rebound 0.46s ease-out; }
  :is(.hops, .hops_back, .hops_in_place, .bumps) .leap { animation: leap 0.42s ease-out; }
  :is(.turns_left, .turns_right) .leap { animation: twirl 0.42s ease-out; }
  .turns_left .spin { animation: spin-left 0.36s ease-out; }
  .turns_right .spin { animation: spin-right 0.36s ease-out; }
  .performer:not(.waits) .hanky-arm { animation: flourish 0.5s ease-in-out; }
  .performer:not(.waits) .leg.leading { animation: kick 0.42s ease-out; }
  .clashes .stick-arm { animation: strike 0.3s 0.2s ease-in; }
  .moving .bellows { animation: squeeze 0.5s ease-in-out; }
  .burst { animation: flash 1.3s 0.2s both; }
  .moving .preview { animation: appear 0.2s 0.45s both; }
  .finished .onlooker { animation: cheer 0.4s 4 ease-out; }
  .petal { animation: fall 1.7s ease-in; }
  .tile.called { animation: shuffle-along 0.25s ease-out; }
}

@keyframes appear { from { opacity: 0; } }
@keyframes cheer { 45% { translate: 0 -9px; } }
@keyframes arrive { from { translate: calc(-1 * var(--dx)) calc(-1 * var(--dy)); } }
@keyframes rebound { 45% { translate: calc(0.6 * var(--dx)) calc(0.6 * var(--dy)); } }
@keyframes leap { 45% { translate: 0 -20px; } 88% { translate: 0 0; scale: 1.05 0.93; } }
@keyframes twirl { from { scale: 0.25 1; } 45% { translate: 0 -7px; } }
@keyframes spin-left { from { rotate: 90deg; } }
@keyframes spin-right { from { rotate: -90deg; } }
@keyframes flourish { 45% { rotate: 125deg; } }
@keyframes kick { 45% { rotate: -38deg; } }
@keyframes strike { 35% { rotate: -45deg; } 75% { rotate: 35deg; translate: 3px -3px; } }
@keyframes squeeze { 50% { scale: 1.35 1; } }
@keyframes shuffle-along { from { translate: 3.6rem 0; } }

@keyframes flash {
  from { scale: 0; }
  12% { scale: 1.25; }
  20%, 80% { scale: 1.05; opacity: 1; }
  to { opacity: 0; }
}

@keyframes fall {
  10%, 80% { opacity: 1; }
  to { translate: 40px 430px; rotate: 520deg; }
}
