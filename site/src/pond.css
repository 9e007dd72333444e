.pond {
  display: block;
  width: 100%;
  border-radius: 1.25rem;
  background: radial-gradient(circle at 40% 30%, #2b7078, #123c45 80%);
}

.pad { fill: #3f8a68; stroke: #2b6b53; stroke-width: 2.5; stroke-linejoin: round }

.ripple { fill: none; stroke: #cdeeea; stroke-width: 1.5; opacity: 0; animation: spread 6s ease-out infinite }

@keyframes spread {
  from { scale: 0.3; opacity: 0.6 }
}

@media (prefers-reduced-motion: reduce) {
  .ripple { animation: none }
}
