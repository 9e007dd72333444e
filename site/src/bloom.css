.blade { fill: var(--paper); stroke: var(--edge); stroke-width: 2.5; stroke-linejoin: round; filter: drop-shadow(0 0 10px #06232a66) }
.crease { fill: var(--edge); fill-opacity: 0.12 }
text { fill: var(--ink); font-size: 38px; font-weight: 700; text-anchor: middle; dominant-baseline: central }

/* This takes over when the folded petal is upright, which flower.css times. */
.unfurling { transform-origin: 0 -190px; animation: unfurl 0.7s 0.5s ease-out backwards }

.heart { fill: #f9d768; stroke: #b9821a; stroke-width: 2.5; animation: swell 1.2s ease-out }
.heart .outer { fill: #f0a93c }
.heart .seed { fill: #b9821a }

@keyframes unfurl { from { scale: 1 0 } }
@keyframes swell { from { scale: 0; rotate: -60deg } }

@media (prefers-reduced-motion: reduce) {
  .unfurling, .heart { animation: none }
}
