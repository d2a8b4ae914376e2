.nearby[aria-busy="true"] :is(.picks, .chart, .yours) { opacity: 0.45; transition: opacity 150ms 150ms }

.picks { display: grid; grid-template-columns: repeat(auto-fill, minmax(15rem, 1fr)); gap: 0.6rem; margin: 0; padding: 0; list-style: none }
.picks li { margin: 0 }

.yours { grid-template: "title line facts mark" 2rem / auto 1fr auto auto; align-items: center; border-style: dashed; background: none }
.no-better .mark { color: var(--muted-foreground) }
.trial small { grid-area: facts; color: var(--muted-foreground); font-size: 0.78rem }

h3 { margin: 0.25rem 0 0; color: var(--muted-foreground); font: 400 0.85rem var(--font-sans); letter-spacing: 0 }
.chart { display: grid; grid-template-columns: repeat(auto-fit, minmax(1.5rem, 1fr)); gap: 0.5rem 3px }
.chart button { min-width: 0; display: grid; align-content: end; justify-content: stretch; gap: 2px; height: 6.4rem; color: var(--muted-foreground); font-size: 0.7rem; text-align: center }
.bar { height: calc(2px + var(--score) * 0.04rem); border-radius: 3px 3px 0 0; background: #6b5690 }
.tick { color: var(--foreground); font-size: 0.68rem; font-weight: 600 }
.chart button:hover .bar { background: #a99bff }
.chart [aria-current="true"] .bar { background: var(--gold) }
.chart [aria-current="true"] .tick { color: var(--gold) }

@media (max-width: 44rem) {
  .yours { grid-template: "title mark" auto "line line" 2.6rem "facts facts" auto / 1fr auto }
}
