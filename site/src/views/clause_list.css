.clauses :global(ul) { gap: 0 }
.clauses :global(li) { padding: 0.5rem 0; border-width: 1px 0 0; border-radius: 0; box-shadow: none; background: var(--card) }

.clause { display: flex; flex: 1; align-items: center; gap: 0.4rem; min-width: 0 }
.summary { display: grid; flex: 1; min-width: 0; overflow-wrap: anywhere }
.idle .summary { color: var(--muted-foreground) }
small { color: var(--muted-foreground); font-size: 0.78rem }
b { color: var(--primary-text); font-weight: 500 }
.effect { display: flex; flex-wrap: wrap; gap: 0 0.7rem }
.footnote { margin: 0.4rem 0 0; color: var(--muted-foreground); font-size: 0.78rem }
