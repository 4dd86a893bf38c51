.picture { position: relative; height: 14.5rem; container-type: inline-size }

.channel {
  position: absolute; inset: 0.9rem auto auto 1rem; margin: 0; max-width: calc(100% - 2rem);
  padding: 0.2rem 0.7rem; border-radius: 1rem; background: #0007; color: white;
  font-size: 0.72rem; font-weight: 700; letter-spacing: 0.09em; text-transform: uppercase;
  overflow: hidden; text-overflow: ellipsis; white-space: nowrap;
}
.channel::before {
  content: ""; display: inline-block; width: 0.5rem; height: 0.5rem; margin-right: 0.5rem;
  border-radius: 50%; background: #fff6;
}
.channel.on-air::before { background: #ff4d4d; box-shadow: 0 0 8px #ff4d4d }

/* The box is as wide as a caption line, so that words stay where they first appear. */
.captions {
  position: absolute; inset: auto 0 1.1rem; width: 33ch; margin-inline: auto;
  font: 600 min(1.55rem, 4.6cqw) / 1.45 var(--font-caption); color: white;
}
.captions p { width: fit-content; margin: 0; padding: 0 0.5ch; background: black; white-space: pre }
.replacement { color: var(--tone) }

.hold {
  position: relative; display: flex; align-items: center; gap: 0.2rem 0.7rem;
  height: 2.9rem; padding: 0 1rem; border-bottom: 1px solid var(--studio-line);
  white-space: nowrap; overflow: hidden;
}
.hold strong, .waited { color: var(--held) }
.fuse { position: absolute; inset: 0 auto 0 0; background: #ffc24d1c; border-bottom: 2px solid var(--held) }
.held { display: flex; gap: 0.25rem }
.held mark {
  padding: 0.1rem 0.45rem; border-radius: 4px; background: var(--held); color: #231700;
  font-family: var(--font-caption); font-weight: 600;
}
.reason { color: var(--muted-foreground); overflow: hidden; text-overflow: ellipsis }
.waited { margin-left: auto; font-variant-numeric: tabular-nums }

@media (max-width: 40rem) {
  .hold { height: 4.2rem; flex-wrap: wrap; align-content: center; font-size: 0.8rem }
  .reason { order: 1; width: 100% }
}
