.note { min-height: 5.4rem; padding: 0.7rem 0.9rem; border-radius: 0.75rem; background: #ede5d3; font-size: 0.9rem }
.note.trouble { background: var(--pale-red); color: var(--dark-red) }
