.score { --labels: 5.25rem; position: relative; flex: 1; display: flex; flex-direction: column; padding-right: 0.5rem; background: #140f1c }

.lane, .off { flex: 1 0 auto; display: grid; grid-template: minmax(0, 1fr) / var(--labels) minmax(0, 1fr); height: 3rem; border-top: 1px solid var(--edge) }
.melody { color: var(--melody); height: 6rem; flex-grow: 3 }
.harmony { color: var(--harmony) }
.bass { color: var(--bass) }
.drums { color: var(--drums); height: 4rem }
.off { color: var(--muted-foreground) }

p { align-self: center; margin: 0; padding-left: 1rem; font-size: 0.8rem; line-height: 1.25 }
b { display: block; color: #fff3d6; font-size: 0.95rem }
small { display: block; font-size: inherit }

svg { width: 100%; height: 100%; fill: none; stroke: currentColor }
line, polyline, path { vector-effect: non-scaling-stroke }
polyline { opacity: 0.25 }
path { stroke-linecap: round; stroke-width: calc(2.5px + var(--rank) * 0.75px) }
.played { stroke-width: 5 }
.held { stroke-width: 2; opacity: 0.6 }

.scrubber { --column: calc(100% / 65); position: absolute; inset: 0 0.5rem 0 var(--labels) }
.scrubber:has(:focus-visible) { outline: 2px solid var(--ring); outline-offset: -2px }
.playhead { width: var(--column); height: 100%; translate: calc(var(--played) * 100%); border-radius: 3px; background: #fff3d62e }

.scrubber :global(input) {
  position: absolute;
  inset: 0 0 0 calc(var(--column) / 2);
  width: calc(100% - var(--column));
  height: 100%;
  margin: 0;
  appearance: none;
  opacity: 0;
  cursor: pointer;
  touch-action: pan-y;
}
.scrubber :global(input)::-webkit-slider-thumb { appearance: none; width: 1px; border: 0 }
.scrubber :global(input)::-moz-range-thumb { width: 1px; border: 0 }

@media (max-width: 44rem) {
  .score { --labels: 3.9rem }
  p { padding-left: 0.5rem; font-size: 0.72rem }
  path { stroke-width: calc(1.8px + var(--rank) * 0.42px) }
}
