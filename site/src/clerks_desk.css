.steps { display: grid; gap: 0.6rem; margin: 0; padding: 0; list-style: none }
.steps li { display: flex; align-items: center; gap: 0.6rem; margin: 0 }
.steps :global(svg) { flex: none; width: 1.25rem; height: 1.25rem; color: var(--muted-foreground) }
.done :global(svg) { color: var(--fits) }
