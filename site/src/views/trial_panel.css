.trial { overflow: auto; padding: 0.9rem 1rem; border-radius: 0.7rem; background: var(--desk) }
h3 { margin: 0; font-size: 0.9rem }
dl { display: grid; grid-template-columns: repeat(3, auto); gap: 0.6rem; margin: 0.6rem 0 }
dt { font-size: 0.78rem }
dd { margin: 0; color: var(--tone); font-size: 1.3rem; font-weight: 700 }
ul { display: grid; gap: 0.5rem; margin: 0; padding: 0; list-style: none }
li { display: grid; gap: 0.35rem; margin: 0; padding: 0.6rem 0.75rem; border-radius: 0.5rem; background: var(--card) }
.heading { display: flex; justify-content: space-between; gap: 1rem; font-size: 0.78rem }
