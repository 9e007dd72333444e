/* This takes no room and no taps, so that a move which brings it up doesn't disturb the next. */
.unsaved {
  position: fixed;
  inset: 0 0 auto;
  z-index: 1;
  padding: 0.1rem 0.5rem;
  background: var(--dark-red);
  color: white;
  font-size: 0.8rem;
  line-height: 1.2;
  text-align: center;
  pointer-events: none;
}
