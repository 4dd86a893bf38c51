.excerpt { display: block; padding-block: 0.15rem; color: var(--muted-foreground); overflow-wrap: anywhere }
del { color: inherit; text-decoration-color: var(--tone) }
mark {
  padding: 0.05rem 0.3rem; border-radius: 4px; font-weight: 600;
  color: var(--tone); background: color-mix(in srgb, var(--tone) 11%, transparent);
}
