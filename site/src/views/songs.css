.songs { display: flex; align-items: center; gap: 0.4rem; margin: -3px; padding: 3px; overflow-x: auto }
span { margin-inline-end: 0.25rem; color: var(--muted-foreground) }
button { flex: none; padding-inline: 0.85rem; border: 1px solid var(--edge); border-radius: 1rem; background: var(--panel) }
button:hover, [aria-pressed="true"] { border-color: var(--gold); color: var(--gold) }
