.base { fill: #dfe7ea }

/* The petals are like tissue paper, so that the reach of each shows through the others. */
.folded {
  fill: var(--paper);
  fill-opacity: 0.3;
  stroke: var(--edge);
  stroke-opacity: 0.45;
  stroke-width: 1.5;
  transition: fill-opacity 0.2s;
}
.folded.lit { fill-opacity: 0.66 }

.squares { fill: none; stroke: #17353a; stroke-opacity: 0.3; stroke-dasharray: 2 6; stroke-linecap: round }
.shared { fill: #17353a; fill-opacity: 0.2 }
.reach { fill: none; stroke: var(--edge); stroke-width: 4.5; stroke-linejoin: round }

text { text-anchor: middle; dominant-baseline: central; font-weight: 700; user-select: none }

.label { cursor: default }
.label path { fill: var(--paper); stroke: var(--edge); stroke-width: 1.5; stroke-linejoin: round }
.label.lit path { stroke-width: 4.5 }
.label text { fill: var(--ink); font-size: 23px }

.pin { cursor: pointer }
.pin .target { fill: transparent }
.pin .hole { fill: #fffdf7; stroke: var(--ink); stroke-width: 1.5; transition: scale 0.15s }
.pin text { fill: var(--ink); font-size: 17px }
.pin:hover .hole { scale: 1.2 }
.pin.chosen .hole { fill: var(--ink); stroke: white; stroke-width: 2.5; scale: 1.25 }
.pin.chosen text { fill: white }

/* On the water, the view pulls back to make room, and the paper shows the player's order. */
.flower { transition: scale 1.4s ease-in-out }
.markings { transition: opacity 0.4s, visibility 0.4s }
.afloat { scale: 0.49; animation: drift 9s ease-in-out infinite }
.afloat .markings { opacity: 0; visibility: hidden }
.afloat .folded {
  fill-opacity: 1;
  stroke-opacity: 1;
  stroke-width: 2.5;
  transition: fill-opacity 0.8s, scale 0.5s ease-in;
}
.afloat .folded.risen { scale: 1 0 }
.afloat .folded.snagged { stroke: #c22d12; stroke-width: 9; animation: tug 0.7s ease-in-out 4 }
.blooming .base { rx: 200px; fill: #fdf3d0; transition: rx 1s, fill 1s }

@keyframes drift {
  25% { rotate: 3deg }
  75% { rotate: -3deg }
}
@keyframes tug { 50% { scale: 1 0.88 } }

@media (prefers-reduced-motion: reduce) {
  .flower, .afloat .folded, .afloat .folded.snagged { animation: none; transition: none }
}
