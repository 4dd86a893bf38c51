/* It keeps its height, so that Save doesn't move from under the pointer as the field is left. */
form { display: flex; flex-direction: column; align-items: stretch; gap: 0.7rem; height: min(19rem, 100dvh - 6rem) }
h2, footer, .problem { margin: 0 }
footer { justify-content: end }
.field {
  display: grid; grid-template-columns: minmax(0, 1fr); gap: 0.35rem; align-content: start;
  flex: 1; min-height: 0; overflow: auto; margin: -4px; padding: 4px;
}
.problem { color: var(--broken) }
