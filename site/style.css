@import "stet/look";

@palette { color: #f3b43f }

/* Each view's own styles are beside it, in src/views. */
:root {
  --font-heading: "Iowan Old Style", "Palatino Linotype", Palatino, Georgia, serif;
  --radius: 0.6rem;
  --gold: #ffd257;
  --melody: #ffd257;
  --harmony: #6fdcc8;
  --bass: #a99bff;
  --drums: #ff8a6b;
  --panel: #1b1425;
  --edge: #372b47;
}

html, body { background: #100c17 }

/* A scroll bar that came and went would move the controls sideways. */
html { overflow-y: scroll }

main { max-width: 84rem; margin-inline: auto; padding: 1rem 1.25rem calc(3rem + var(--room-below, 0px)); display: grid; grid-template-columns: minmax(0, 1fr); gap: 0.85rem; background: none }

.masthead { display: flex; flex-wrap: wrap; align-items: center; justify-content: space-between; gap: 0.5rem 1rem }
.toolbar { --gap: 0.15rem }
.masthead h1 { margin: 0; color: var(--gold); font-size: clamp(1.5rem, 4vw, 2rem) }
.masthead p { margin: 0; color: var(--muted-foreground) }

.workspace { display: grid; grid-template-columns: minmax(0, 1fr) 21rem; grid-auto-flow: dense; gap: 1rem }

.stage, .panel { min-width: 0; border: 1px solid var(--edge); border-radius: 1rem; background: var(--panel) }
.stage { display: flex; flex-direction: column; overflow: hidden }
.panel { display: flex; flex-direction: column; gap: 0.75rem; padding: 1rem }
.panel h2 { margin: 0; font: 700 1.25rem var(--font-heading) }
.panel hgroup p { margin: 0.25rem 0 0; color: var(--muted-foreground); font-size: 0.85rem }

/* A card for a tune that has been scored. */
.trial {
  display: grid;
  grid-template: "title mark" 1fr "line line" 2.6rem "facts facts" auto / 1fr auto;
  align-items: start;
  gap: 0.3rem 0.75rem;
  width: 100%;
  padding: 0.6rem 0.75rem;
  border: 1px solid var(--edge);
  border-radius: var(--radius);
  background: #140f1c;
  text-align: start;
}
button.trial { height: 100% }
button.trial:hover { border-color: var(--gold) }
.trial .title { grid-area: title; display: flex; align-items: center; gap: 0.4rem; font-size: 0.85rem; font-weight: 600 }
.trial .title svg { flex: none; color: var(--gold) }
.trial .mark { grid-area: mark; color: var(--gold); font-size: 1.2rem; line-height: 1.2 }
.trial > .contour { grid-area: line }

@media (max-width: 66rem) {
  .workspace { grid-template-columns: minmax(0, 1fr) }
}

@media (max-width: 44rem) {
  main { padding-inline: 0.5rem }
  .toolbar { flex: 1; justify-content: space-between; --gap: 0 }
  .toolbar button:not(.icon) { padding-inline: 0.4rem }
  .toolbar button:not(.icon) svg { display: none }
}
