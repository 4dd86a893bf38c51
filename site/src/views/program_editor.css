.source {
  --code-min-height: 17rem; --code-max-height: 17rem;
  display: grid; grid-template-columns: minmax(0, 1fr); gap: 0.5rem; align-content: start;
}
.heading { display: flex; flex-wrap: wrap; align-items: center; justify-content: space-between; gap: 0.5rem }
.settings { display: flex; flex-wrap: wrap; align-items: end; gap: 0.5rem 1.2rem }
.settings > :first-child { flex: 1 1 16rem }
.settings > :last-child { padding-block: 0.45rem }
textarea { height: 17.1rem; max-height: none; field-sizing: fixed; resize: none }
.problem { align-self: center; color: var(--broken) }

@media (min-width: 64rem) {
  .halves { grid-template-columns: minmax(0, 3fr) minmax(0, 2fr) }
}
