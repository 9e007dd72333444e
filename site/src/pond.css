.pond {
  display: block;
  width: 100%;
  border-radius: 1.25rem;
  background: radial-gradient(circle at 40% 30%, #2b7078, #123c45 80%);
}

.pad { fill: #3f8a68; stroke: #2b6b53; stroke-width: 2.5; stroke-linejoin: round }
