.cave {
  --floor: 7.4rem;
  --dragon: min(15rem, 28.5%);
  position: relative;
  isolation: isolate;
  display: grid;
  grid-template:
    "total bubble dragon" 5rem
    "piles piles dragon" auto
    / minmax(9rem, 1fr) minmax(0, 2fr) minmax(0, var(--dragon));
  column-gap: 0.75rem;
  padding: 1rem 1rem 0.5rem 1.25rem;
  background:
    linear-gradient(#3a2533, #1c1320) bottom / 100% var(--floor) no-repeat,
    radial-gradient(60% 75% at 55% 68%, #f3a33f38, transparent),
    linear-gradient(#150f1f, #241733);
}

p { margin: 0 }

/* It rests at its end, where the digits that change are. */
.scroller { display: flex; flex-direction: column-reverse; min-height: 0; overflow-y: auto; overflow-wrap: anywhere; scrollbar-width: thin }

/* The total, the dragon's words and the piles' labels each shrink to fit their box. */
.total, .bubble, .pile { container-type: inline-size }

.total { grid-area: total; display: flex; flex-direction: column; color: var(--muted-foreground); font-size: 0.85rem }
.total strong {
  display: block;
  color: var(--gold);
  font: 700 min(clamp(1.4rem, 2.4vw, 2.2rem), 150cqi / var(--characters)) / 1.2 var(--font-heading);
  font-variant-numeric: lining-nums tabular-nums;
}

.bubble {
  grid-area: bubble;
  position: relative;
  display: flex;
  flex-direction: column;
  justify-content: center;
  height: 4.4rem;
  padding: 0.2rem 0.9rem;
  border-radius: 1rem;
  background: #fdf1d7;
  color: #3a1f16;
  font: italic 600 1.05rem / 1.25 var(--font-heading);
  font-variant-numeric: lining-nums tabular-nums;
  text-align: center;
}
.bubble p { font-size: clamp(0.75rem, 5cqi, 1.05rem) }
.bubble::after {
  content: "";
  position: absolute;
  inset: auto -1.4rem -0.5rem auto;
  width: 2rem;
  height: 2rem;
  background: inherit;
  clip-path: polygon(0 0, 100% 100%, 0 65%);
}

.enormous { grid-template-rows: 6.4rem auto; grid-template-columns: minmax(0, 1fr) minmax(0, 1fr) minmax(0, var(--dragon)) }
.enormous .bubble { height: 5.8rem }
.enormous .total strong, .enormous .bubble p { font-size: 0.8rem }

.perch { grid-area: dragon; align-self: end }
.handful { height: 4.2rem; color: #fff3d6; font-size: 0.8rem; line-height: 1.25; text-align: center }
.handful small { display: block }

.piles { grid-area: piles; display: flex; justify-content: center; margin: 0; padding: 0; list-style: none }
.pile { flex: 0 1 6rem; min-width: 0; margin: 0; display: grid; grid-template: 8.5rem 2.9rem 4rem / 100%; text-align: center }
.shelf { width: 100%; height: 100%; padding-inline: 8% }
.gap { opacity: 0.15 }

.amount { padding-top: 0.25rem; line-height: 1.1 }
.amount b { display: block; color: #fff3d6; font-size: 1.35rem; font-variant-numeric: tabular-nums }
.top .amount b { font-size: min(1.05rem, 24cqi); line-height: 1.485rem }
small { color: var(--muted-foreground); font-size: 0.72rem }
.pile small { font-size: min(0.72rem, 26cqi) }
:is(.top, .pile-mountain) small { font-size: min(0.72rem, 20cqi) }

.drum { position: relative; display: grid; align-content: end; justify-items: center; color: #b79f86 }
.drum :global(svg) { width: calc(1.5rem + var(--rank) * 0.27rem); max-width: 92% }
.drum.struck { color: var(--drums) }
.drum.struck :global(svg) { filter: drop-shadow(0 0 0.5rem var(--drums)) }
.carry { position: absolute; top: -2.7rem; left: -0.6rem; color: var(--drums); font-weight: 700 }

@media (prefers-reduced-motion: no-preference) {
  .drum.struck :global(svg) { animation: strike 260ms ease-out; transform-origin: bottom }
}

@keyframes strike { 30% { scale: 1.3 0.8 } }

@media (max-width: 44rem) {
  .cave, .enormous {
    grid-template:
      "total dragon" 3.6rem
      "bubble dragon" auto
      "piles piles" auto
      / minmax(0, 1fr) 7.5rem;
    padding: 0.75rem 0.5rem 0.5rem;
  }
  .bubble { height: 4.8rem }
  .bubble p { font-size: clamp(0.68rem, 7.2cqi, 0.85rem) }
  .bubble::after { inset: -0.4rem -1.2rem auto auto; scale: 1 -1 }
  .perch { align-self: center }
  .handful { display: none }
  .pile { grid-template-rows: 6rem 2.9rem 3.4rem }
  .pile-mountain, .pile-kingdom { flex-shrink: 0.9 }
  .drum :global(svg) { width: calc(1.1rem + var(--rank) * 0.16rem) }
  .carry { left: -0.3rem; font-size: 0.7rem }
}
