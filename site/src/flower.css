.base { fill: #dfe7ea }

/* The petals are like tissue paper, so that the reach of each shows through the others. */
.folded {
  fill: var(--paper);
  fill-opacity: 0.3;
  stroke: var(--edge);
  stroke-opacity: 0.45;
  stroke-width: 1.5;
  transition: fill-opacity 0.2s;
}
.folded.lit { fill-opacity: 0.66 }

.squares { fill: none; stroke: #17353a; stroke-opacity: 0.3; stroke-dasharray: 2 6; stroke-linecap: round }
.shared { fill: #17353a; fill-opacity: 0.2 }
.reach { fill: none; stroke: var(--edge); stroke-width: 4.5; stroke-linejoin: round }

text { text-anchor: middle; dominant-baseline: central; font-weight: 700; user-select: none }

.label { cursor: default }
.label path { fill: var(--paper); stroke: var(--edge); stroke-width: 1.5; stroke-linejoin: round }
.label.lit path { stroke-width: 4.5 }
.label text { fill: var(--ink); font-size: 23px }

.pin { cursor: pointer }
.pin .target { fill: transparent }
.pin .hole { fill: #fffdf7; stroke: var(--ink); stroke-width: 1.5; transition: scale 0.15s }
.pin text { fill: var(--ink); font-size: 17px }
.pin:hover .hole { scale: 1.2 }
.pin.chosen .hole { fill: var(--ink); stroke: white; stroke-width: 2.5; scale: 1.25 }
.pin.chosen text { fill: white }
