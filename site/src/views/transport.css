.transport { display: flex; align-items: center; gap: 0.4rem; padding: 0.6rem 1rem 0.6rem 0.6rem }
.play { min-width: 5.6rem }
input { flex: 1; min-width: 0; margin-inline: 0.4rem }
select { width: auto; margin-left: 0.4rem }
.clock { margin-left: auto; font-family: var(--font-caption) }

@media (max-width: 40rem) {
  .transport { flex-wrap: wrap }
  input { order: -1; flex-basis: 100% }
}
