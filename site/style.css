@import "stet/look";

@palette { color: #5b54d6 }

/* Each view's own styles are beside it, in src/views. These are shared, or lay out the page. */
:root { --font-caption: ui-monospace, "SF Mono", Menlo, Consolas, "DejaVu Sans Mono", monospace }

:root, .dark {
  --desk: light-dark(#f5f4f9, #0c0c12);
  --fixed: light-dark(#0b7a48, #5fe3a1);
  --broken: light-dark(#c6282f, #ff8a8a);
  --missed: light-dark(#2765b5, #8dbdff);
  --misfixed: light-dark(#9336ad, #e2a6f5);
  --held: light-dark(#946000, #ffc24d);
}

/* A verdict has the same color wherever it's drawn. */
.tone-right { --tone: var(--foreground) }
.tone-fixed { --tone: var(--fixed) }
.tone-broken { --tone: var(--broken) }
.tone-missed { --tone: var(--missed) }
.tone-misfixed { --tone: var(--misfixed) }
.tone-held { --tone: var(--held) }

html, body { background: var(--desk) }

.page {
  display: grid; grid-template-columns: minmax(0, 1fr) 23.5rem; gap: 0.6rem 1.5rem;
  align-items: start; max-width: 92rem; margin-inline: auto; padding: 1rem 1.5rem 3rem;
}

.masthead { grid-column: 1 / -1; display: flex; align-items: center; gap: 0.8rem }
.masthead hgroup { flex: 1 }
.masthead h1 { margin: 0; font-size: 1.2rem }
.masthead p { margin: 0; color: var(--muted-foreground) }
.logo { display: grid; padding: 0.55rem; border-radius: 0.7rem; background: #191936; color: #ffc24d }
.logo svg { width: 1.6rem; height: 1.6rem }

.tools { display: flex; align-items: center; gap: 0.2rem }
aside { display: grid; grid-template-columns: minmax(0, 1fr); gap: 1rem; margin-top: 0.5rem }

.program-bar { display: flex; align-items: center; gap: 0.3rem; margin-bottom: 0.8rem }
.program-bar [role=tablist] { flex: 1; min-width: 0 }
main > [role=tabpanel] { display: grid; grid-template-columns: minmax(0, 1fr); gap: 1rem; padding: 0 }

.studio {
  --studio-line: #ffffff1c;
  overflow: hidden; border-radius: 0.9rem; background: #12121f; color: var(--foreground);
  box-shadow: 0 0 0 1px var(--studio-line), 0 10px 30px -14px #191936a0;
}

.panel { padding: 1rem 1.1rem; border: 1px solid var(--border); border-radius: 0.9rem; background: var(--card) }
.panel > header { display: flex; align-items: center; justify-content: space-between; gap: 1rem; margin-bottom: 0.6rem }
.panel.empty { padding-block: 4rem }
.findings { --background: var(--card) }
.panel h2 { margin: 0; font-size: 1rem }

.caveat { display: block; color: var(--held) }
.verdict { color: var(--tone); font-weight: 600; white-space: nowrap }
.verdict::before {
  content: ""; display: inline-block; width: 0.55em; height: 0.55em; margin-right: 0.4em;
  border-radius: 50%; background: currentColor;
}

/* An editor keeps its height, so that Save doesn't move from under the pointer as a field is left. */
dialog.editor { width: min(66rem, 100vw - 1rem); max-width: none; height: min(38rem, 100dvh - 1rem); max-height: none }
.editor form { display: flex; flex-direction: column; align-items: stretch; gap: 0.9rem; height: 100%; max-width: none }
.editor h2 { margin: 0 }
.editor footer { justify-content: end; margin: 0 }
.editor footer .danger { margin-right: auto }
.halves {
  display: grid; grid-template-columns: repeat(2, minmax(0, 1fr)); grid-auto-rows: minmax(0, 1fr);
  flex: 1; gap: 1.2rem; min-height: 0; overflow: auto; margin: -4px; padding: 4px;
}

@media (max-width: 64rem) {
  .page { grid-template-columns: minmax(0, 1fr); gap: 1rem; padding-inline: 0.8rem }

  /* In one column, the clauses come before the long list of findings. */
  main, main > [role=tabpanel] { display: contents }
  .program-bar, aside { margin: 0 }
  .findings { order: 1 }
}

@media (max-width: 40rem) {
  .halves { grid-template-columns: minmax(0, 1fr); grid-auto-rows: max-content }
  dialog.editor { height: calc(100dvh - 1rem) }
  .masthead h1 { font-size: 1rem }
  .masthead p, .logo { display: none }
}
