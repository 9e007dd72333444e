.link-question { grid-column: 1 / -1; padding: 0.7rem 0.9rem; border: 1px solid #1d6068; border-radius: 0.75rem; background: #dcecea; outline: none }
.link-question p { flex: 1 1 20rem }
