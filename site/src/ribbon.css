.ribbon { --band: 2.6rem; --tail: 1.1rem; margin: 0; padding-inline: var(--tail); user-select: none }

.picker {
  position: relative;
  padding-top: calc(1.9 * var(--text));
  outline: none;
  cursor: pointer;
  touch-action: none;
}

/* The forked tails are folded behind the band. */
.picker::before, .picker::after {
  content: "";
  position: absolute;
  bottom: -0.4rem;
  width: calc(var(--tail) + 0.6rem);
  height: var(--band);
  background: linear-gradient(to right, #2f7565, var(--light-cloth) 65%);
  clip-path: polygon(0 0, 100% 0, 100% 100%, 0 100%, 38% 50%);
  pointer-events: none;
}
.picker::before { left: calc(-1 * var(--tail)) }
.picker::after { right: calc(-1 * var(--tail)); scale: -1 1 }

.date {
  position: absolute;
  top: calc(0.75 * var(--text));
  translate: -50%;
  color: var(--faded-ink);
  font-size: calc(0.8 * var(--text));
  line-height: 1;
}
.date::after { content: ""; position: absolute; top: 105%; left: 50%; height: 0.3rem; border-left: 1px solid }

.band {
  position: relative;
  z-index: 1;
  height: var(--band);
  overflow: hidden;
  background: linear-gradient(#4fa08c, #35806e 55%, #2a6a5b);
  box-shadow: 0 2px 5px var(--ink-shadow);
}
.band > div { position: absolute; inset-block: 0; min-width: 3px }

/* A pleat for each year, and stitches along both edges. */
.band::before, .band::after { content: ""; position: absolute; z-index: 1 }
.band::before {
  inset: 0;
  background: linear-gradient(to right, #ffffff1c 1px, transparent 1px calc(100% - 1px), #00000026 0)
    0 / calc(100% / var(--years));
}
.band::after { inset: 0.2rem 0; border-block: 1px dashed var(--parchment-stitch) }

.gold { background: linear-gradient(#ffe699, var(--honey) 45%, #e89c0c) }
.dark { background: repeating-linear-gradient(-45deg, #17121a 0 4px, #2a222e 4px 6px) }

.clasp {
  position: absolute;
  z-index: 3;
  bottom: -0.2rem;
  box-sizing: content-box;
  width: calc(100% / var(--years));
  height: calc(var(--band) + 0.4rem - 4px);
  translate: -50%;
  border: 2px solid var(--wax);
  border-radius: 4px;
  background: #ffffff26;
  box-shadow: inset 0 0 0 1px var(--ivory), 0 0 0 1px var(--ivory);
  transition: left 0.08s;
}
.clasp b {
  position: absolute;
  bottom: calc(100% + 0.35rem);
  left: 50%;
  translate: -50%;
  padding: 0.15rem 0.4rem;
  border-radius: 4px;
  background: var(--wax);
  color: var(--ivory);
  font-size: var(--text);
  line-height: 1;
}
.clasp b::after {
  content: "";
  position: absolute;
  top: 100%;
  left: 50%;
  translate: -50%;
  border: 0.3rem solid transparent;
  border-top-color: var(--wax);
}
.picker:focus-visible b { outline: 2px solid var(--ink); outline-offset: 1px }

.pendants { --miniature-size: 1.5rem; position: relative; height: 2.4rem; pointer-events: none }
.pendants > svg {
  position: absolute;
  z-index: 2;
  bottom: 1.2rem;
  width: 100%;
  height: 3rem;
  overflow: visible;
}
path { fill: none; stroke: #b3202e; stroke-width: 2; vector-effect: non-scaling-stroke }
.golden { stroke: #a8710a }
.pendants > :is(.wax, .victor) { position: absolute; z-index: 2; top: 1.1rem; translate: -50% }
.victor { display: grid }

.wax {
  border-radius: 48% 54% 45% 55%;
  background: radial-gradient(var(--bright-wax) 48%, #7c1521 54% 58%, var(--wax-rim) 64%);
}
.pendants .wax {
  width: 1.25rem;
  height: 1.25rem;
  box-shadow: 0 1px 2px var(--dark-ink-shadow);
  color: #ffe9dc;
  font: 700 calc(0.7 * var(--text)) / 1.25rem var(--font-sans);
  text-align: center;
}

.legend {
  display: flex;
  flex-wrap: wrap;
  justify-content: center;
  gap: 0.3rem 1rem;
  margin: 0.6rem 0 0.25rem;
  color: var(--faded-ink);
  font-size: calc(0.82 * var(--text));
  line-height: 1;
  white-space: nowrap;
}
.pendants + .legend { margin-top: 0.3rem }
.legend span { display: flex; align-items: center; gap: 0.3rem }
.legend i { width: calc(0.8 * var(--text)); aspect-ratio: 1 }

@variant very-short {
  .ribbon { --band: 1.9rem }
}

@variant sparse-dates {
  .date:nth-child(even) { display: none }
}

/* A high-contrast theme removes backgrounds, so the marks are redrawn in its own colours. An opening
   is solid, lost hope is hatched, and any other year is empty. */
@media (forced-colors: active) {
  .band, .clasp, .pendants, .legend i { forced-color-adjust: none }
  .band { outline: 1px solid CanvasText; background: Canvas; box-shadow: none }
  .band::before, .band::after { content: none }
  .gold { background: Highlight }
  .dark { background: repeating-linear-gradient(-45deg, CanvasText 0 1.5px, Canvas 1.5px 4px) }
  .legend :is(.gold, .dark) { outline: 1px solid CanvasText }
  .wax { background: CanvasText }
  .pendants .wax { box-shadow: none; color: Canvas }
  .pendants > svg { filter: drop-shadow(2px 0 Canvas) drop-shadow(-2px 0 Canvas) }
  .pendants path { stroke: CanvasText }
  .clasp { border-color: CanvasText; background: none; box-shadow: inset 0 0 0 1px Canvas, 0 0 0 2px Canvas }
  .clasp b { background: CanvasText; color: Canvas }
  .clasp b::after { border-top-color: CanvasText }
  .picker:focus-visible b { outline-color: CanvasText }
}
