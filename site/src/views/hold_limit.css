.panel > header { margin-bottom: 0 }
p { margin: 0 }
.limit { color: var(--held); font-size: 1.25rem; font-variant-numeric: tabular-nums }
.legend { display: flex; gap: 0.8rem; margin-block: 0.7rem 0.4rem; font-size: 0.78rem }

/* The margins put each bar over its own stop of the slider. */
.sweep { display: block; width: calc(100% - 6px); height: 3.6rem; margin-inline: 3px; cursor: pointer }
.sweep g { opacity: 0.3 }
.sweep g:hover, .sweep .current { opacity: 1 }
rect { fill: var(--tone) }
.column { fill: transparent }

input { display: block; width: 100%; margin: 0.3rem 0 0 }
.axis { display: flex; justify-content: space-between; color: var(--muted-foreground); font-size: 0.75rem }
.advice { display: flex; align-items: center; justify-content: space-between; gap: 0.5rem; min-height: 2rem; margin-top: 0.4rem }
