.help { width: min(40rem, 100vw - 1.5rem); max-width: none; border: 1px solid var(--edge); background: var(--panel) }
header { display: flex; align-items: center; justify-content: space-between }
h2 { margin: 0; font: 700 1.5rem var(--font-heading) }
b { color: var(--gold) }
