.late { display: block; color: var(--held) }
