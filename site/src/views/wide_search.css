.wide-search { grid-column: 1 / -1 }
p { margin: 0 }

.asking { display: grid; grid-template-columns: 6rem 6rem minmax(0, 19rem) 8rem auto; align-items: end; justify-content: start; gap: 0.6rem; max-width: none }
.asking label { min-width: 0; margin: 0; color: var(--muted-foreground); font-size: 0.8rem; font-weight: 400 }
.asking :is(input, select) { width: 100%; min-width: 0; color: var(--foreground); font-size: 1rem }
.asking button { align-self: end; justify-self: stretch; margin: 0 }
.asking button :global(svg) { color: var(--gold) }

.report { padding-top: 0.75rem; border-top: 1px solid var(--edge); outline: none }
.progress { display: grid; grid-template: "words bar stop" / 17rem minmax(0, 1fr) auto; align-items: center; gap: 0 0.75rem }
.progress progress { grid-area: bar; width: 100% }
.progress button { grid-area: stop }
#search-progress { grid-area: words; font-variant-numeric: tabular-nums }
#search-progress, #search-outcome { font-weight: 600 }
#search-method { color: var(--muted-foreground); font-size: 0.85rem }

.finds { display: grid; grid-template-columns: repeat(auto-fill, minmax(min(24rem, 100%), 1fr)); gap: 0.6rem; margin: 0; padding: 0; list-style: none }
.finds:empty { display: none }
.finds li { margin: 0 }
.find { grid-template: "title mark" 1.5rem "line line" auto / 1fr auto; align-items: center }
.find[aria-current="true"] { border-color: var(--gold); border-style: dashed }
.find[aria-disabled="true"] { border-color: var(--edge); opacity: 0.45; cursor: not-allowed }

.phrases { grid-area: line; display: grid; grid-auto-flow: column; grid-auto-columns: minmax(0, 1fr); gap: 0.4rem }
.phrase { display: grid; grid-template: 2.6rem auto / minmax(0, 1fr); gap: 0.2rem }
.phrase small { border-top: 1px solid var(--edge); color: var(--muted-foreground); font-size: 0.78rem; text-align: center }
.weakest small { color: var(--foreground); font-weight: 700 }

@media (max-width: 44rem) {
  .asking { grid-template-columns: repeat(2, minmax(0, 1fr)) }
  .kind { grid-column: 1 / -1 }
  .progress { grid-template: "words stop" "bar stop" / minmax(0, 1fr) auto; margin-bottom: 0.4rem }
}
