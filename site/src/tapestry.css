.tapestry {
  --weave: #ffffff06;
  position: relative;
  display: grid;
  flex: auto;
  grid-template:
    "almanac gazette" auto
    "picture picture" minmax(0, 1fr)
    "goal goal" auto / auto minmax(0, 1fr);
  min-height: 0;
  border: 3px double var(--brass);
  border-radius: 10px;
  background:
    radial-gradient(transparent 55%, #0005),
    repeating-linear-gradient(45deg, var(--weave) 0 1px, transparent 1px 22px),
    repeating-linear-gradient(-45deg, var(--weave) 0 1px, transparent 1px 22px),
    var(--cloth);
}

.picture { grid-area: picture; position: relative }
.picture > :global(*) { position: absolute; inset: 0; container-type: size }

/* The zoom buttons go at the top, where the tree is narrow and they cover nobody. */
.picture :global(div:has(> button)) { inset: 0 auto auto 0.4rem }
.picture :global(button) { border: none; background: var(--light-cloth); color: var(--parchment) }

/* A tooltip may lie over the big button, and mustn't take a press. */
.tapestry :global(#tree-tooltip) { pointer-events: none }

p, ul, li { margin: 0 }

.almanac, .gazette { padding: 0.3rem 0.7rem; font-size: 0.92rem; line-height: 1.25 }
.almanac {
  grid-area: almanac;
  display: grid;
  grid-template-columns: auto 1fr;
  column-gap: 0.8rem;
  align-content: start;
  align-items: end;
}
.year { grid-row: span 2; font-size: 2.3rem; font-variant-numeric: tabular-nums; line-height: 1 }
.candle { margin: 0.2rem 0; border-radius: 3px; background: var(--sheen) }
.candle div {
  height: 5px;
  border-radius: inherit;
  background: var(--honey);
  transition: width 0.4s linear;
}

.gazette { grid-area: gazette }
.gazette li {
  display: flex;
  align-items: center;
  justify-content: end;
  gap: 0.4rem;
  white-space: nowrap;
  animation: announce 0.5s;
}
.gazette li + li { opacity: 0.65 }

@keyframes announce { from { color: var(--honey); translate: -1rem } }

@variant brief-news {
  .gazette li:nth-child(n + 4) { display: none }
}

/* A large tree leaves room for the date and the news in its corners, which widen with the window. */
@variant large-tree {
  .tapestry { --corner: min(1rem, 1.25vw) }
  .almanac, .gazette {
    position: absolute;
    z-index: 1;
    top: 0.4rem;
    grid-area: auto;
    display: block;
    font-size: calc(0.92 * var(--corner));
    line-height: inherit;
    pointer-events: none;
  }
  .zoomed > :is(.almanac, .gazette) { border-radius: 6px; background: var(--deep-cloth) }
  .almanac { left: 0.4rem }
  .gazette { right: 0.3rem }
  .year { font-size: calc(3 * var(--corner)) }
  .candle { width: calc(10.5 * var(--corner)) }
  .picture :global(div:has(> button)) { inset: 0.7rem auto auto 14rem }
}

@variant one-column {
  .picture::before { content: ""; display: block; aspect-ratio: 1000 / 570 }
}

@variant narrow {
  .tapestry {
    grid-template: "almanac" "gazette" "picture" minmax(0, 1fr) "goal" / minmax(0, 1fr);
  }
  .gazette { padding-block: 0 0.1rem }
  .gazette li { justify-content: center }
  .gazette li + li { display: none }
}

/* The words go underneath, which also leaves room for a tooltip below the youngest. */
@variant sideways {
  .tapestry {
    grid-template:
      "picture picture" minmax(0, 1fr)
      "goal goal" auto
      "almanac gazette" auto / auto minmax(0, 1fr);
  }
  .picture :global(div:has(> button)) { inset: 0.2rem auto auto 0.2rem }
  .tapestry :global([role="tooltip"]) { padding: 0.1rem 0.4rem; font-size: 0.8rem; line-height: 1.1 }
  .almanac, .gazette { padding: 0.1rem 0.4rem 0.2rem; font-size: 0.75rem }
  .almanac { column-gap: 0.4rem }
  .year { font-size: 1.8rem }
  .gazette { align-self: center; padding-left: 0; line-height: 1.1 }
  .gazette li { justify-content: end; text-align: end; white-space: normal }
  .gazette li + li { display: none }
}

@media (forced-colors: active) {
  .candle div { background: CanvasText }
}
