.stepper { display: flex; gap: 0.25rem; align-items: center; font-weight: 600 }
.blooms { display: inline-flex; gap: 0.1rem; align-items: center; color: #b83a6b }
