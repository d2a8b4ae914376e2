.transport { display: flex; flex-wrap: wrap; align-items: center; gap: 0.5rem; padding: 0.75rem 1rem }
.play { min-width: 7rem; font-weight: 700 }
.tempo { display: flex; align-items: center; gap: 0.75rem; margin-inline-start: auto; color: var(--muted-foreground); font-weight: 400 }
.tempo :global(input) { width: 10rem }
.tempo span { min-width: 9.5rem; font-variant-numeric: tabular-nums }
p { flex-basis: 100%; margin: 0 }
