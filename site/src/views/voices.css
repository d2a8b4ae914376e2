/* steady.stet makes this room. */
.panel { margin-top: var(--room-above, 0px) }

.tuning { display: grid; grid-template-columns: 5rem 1fr; gap: 0.5rem }

.voice { display: flex; flex-wrap: wrap; align-items: center; justify-content: space-between; gap: 0.5rem; padding-top: 0.75rem; border-top: 1px solid var(--edge); --primary: var(--color) }
.melody { --color: var(--melody) }
.harmony { --color: var(--harmony) }
.bass { --color: var(--bass) }
.drums { --color: var(--drums) }

.name { color: var(--color); font-weight: 700 }
.holds, .first-drum, small { color: var(--muted-foreground); font-size: 0.8rem; font-weight: 400 }

.first-drum { display: flex; align-items: center; gap: 0.5rem; white-space: nowrap }
.first-drum select { font-size: 1rem }
.first-drum + small { flex-basis: 100% }

/* The row is as tall without the select as with it. */
.drums .name { min-height: 2rem; align-content: center }
@media (pointer: coarse) { .drums .name { min-height: 2.75rem } }

.picker { flex-basis: 100%; display: flex; flex-wrap: wrap; gap: 0.3rem }
.picker button { min-height: 1.75rem; padding: 0 0.6rem; border: 1px solid var(--edge); border-radius: 1rem; background: none; color: var(--muted-foreground); font-size: 0.8rem }
.picker button:hover { border-color: var(--color) }
.picker [aria-pressed="true"] { border-color: var(--color); background: color-mix(in srgb, var(--color) 18%, transparent); color: var(--color) }
