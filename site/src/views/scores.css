.scores { display: grid; grid-template-columns: repeat(auto-fit, minmax(8rem, 1fr)); gap: 1rem; margin: 0 }
dt { font-weight: 600; color: var(--foreground) }
dd { margin: 0 }
.figure { color: var(--tone); font-size: 1.7rem; font-weight: 700; line-height: 1.25; font-variant-numeric: tabular-nums }
.note { color: var(--muted-foreground); font-size: 0.8rem }
