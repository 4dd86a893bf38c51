.timeline { display: grid; grid-template-columns: auto minmax(0, 1fr); border-bottom: 1px solid var(--studio-line) }
.timeline > svg { width: 100%; mask: linear-gradient(90deg, #0000, #000 4%, #000 94%, #0000) }

.lanes {
  display: grid; grid-template-rows: 44px 44px; align-content: center; align-items: center;
  padding-inline: 1rem 0.3rem; color: var(--muted-foreground);
  font-size: 0.68rem; font-weight: 700; letter-spacing: 0.09em; text-transform: uppercase;
}

.rail { stroke: var(--studio-line) }
.playhead { stroke: var(--primary-text); stroke-width: 1.5; opacity: 0.7 }
.sentence-end { stroke: #c9c8d8; stroke-width: 2; stroke-dasharray: 4 3 }
text { font-size: 13px }
path { fill: none; stroke: #ffffff50; stroke-width: 1.2 }
.heard { fill: #c9c8d8 }
.delayed { fill: var(--held) }
.delayed path { stroke: var(--held); stroke-width: 2 }
.shown { fill: var(--tone) }
.bundle:not(.tone-right) .shown { font-weight: 700 }
.future { opacity: 0.5 }
