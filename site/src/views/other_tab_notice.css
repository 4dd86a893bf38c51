/* It stays in sight, since nothing is saved until it's answered. */
.at-odds {
  position: sticky; top: 0.5rem; z-index: 5; grid-column: 1 / -1;
  display: flex; flex-wrap: wrap; align-items: center; gap: 0.5rem;
}
p { flex: 1 1 20rem; margin: 0 }
