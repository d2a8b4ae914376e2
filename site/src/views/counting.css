p { margin: 0 }

.sizes { display: grid; gap: 0.3rem }
.rule { display: flex; align-items: center; gap: 0.75rem }
.handful { padding-bottom: 0.75rem; border-bottom: 1px solid var(--edge); font-weight: 600 }
.handful input { color: var(--gold) }

.stepper { display: flex; flex: none; border: 1px solid var(--edge); border-radius: var(--radius); background: #120d1a }
.stepper button, .stepper input { min-height: 0; height: 2rem; padding: 0; border: 0; background: none; box-shadow: none }
.stepper button { width: 2.1rem }
.stepper button:hover:enabled { color: var(--gold) }
.stepper input { width: 2.9rem; font-size: 1rem; font-weight: 700; text-align: center }

.jump { display: grid; gap: 0.4rem; margin-top: auto; padding-top: 0.75rem; border-top: 1px solid var(--edge) }
.jump .link { justify-self: start }
.entry { display: flex; gap: 0.5rem }
.entry input { min-width: 0; flex: 1 }
.count { margin-inline-end: auto; color: var(--muted-foreground) }
