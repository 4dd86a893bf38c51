.notice { grid-column: 1 / -1; display: flex; flex-wrap: wrap; align-items: center; gap: 0.5rem }
p { flex: 1 1 20rem; margin: 0 }
