ol { display: grid; grid-template-columns: repeat(auto-fill, minmax(min(18rem, 100%), 1fr)); gap: 0.25rem; margin: 0; padding: 0; list-style: none }
li { display: grid; margin: 0 }

.pinhole {
  display: grid;
  grid-template-columns: 1.6rem minmax(0, 1fr) 1rem;
  gap: 0.5rem;
  align-items: center;
  padding: 0.35rem 0.5rem;
  border: 1px solid var(--rule);
  border-radius: 0.6rem;
  background: var(--sheet);
  font-size: 0.85rem;
  line-height: 1.25;
  text-align: start;
  white-space: normal;
}
.pinhole:hover { border-color: var(--ink) }
.pinhole.met { background: transparent; color: #5d6b69 }
.pinhole[aria-pressed="true"] { border-color: #e0762c; box-shadow: 0 0 0 1px #e0762c }
.pinhole[aria-pressed="true"] .ordinal { background: var(--ink); color: white }

.ordinal { display: grid; place-items: center; aspect-ratio: 1; border: 1px solid; border-radius: 50%; font-size: 0.75rem; font-weight: 700 }
.report { display: flex; gap: 0.4rem; align-items: center; justify-content: space-between }
.pierced-petals { display: grid; justify-items: end }
.strike-count { font-size: 0.7rem; font-weight: 600 }
.chips { display: flex; gap: 2px }
.verdict { display: grid }
.met .verdict { color: #23784d }
.pinhole.broken { background: var(--pale-red); color: var(--dark-red) }

@media (width < 66rem) {
  .pinholes { grid-column: 1 / -1 }
}
