.petal-chip {
  display: inline-grid;
  flex: none;
  place-items: center;
  width: 1.7em;
  height: 1.7em;
  border: 1px solid var(--edge);
  background: var(--paper);
  color: var(--ink);
  font-size: 0.8rem;
  font-weight: 700;
  line-height: 1;
}

.paper-pink { border-radius: 50% 10% 50% 50% }
.paper-white { border-radius: 50% }
.paper-gold { border-radius: 22% }
