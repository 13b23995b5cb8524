/* The masthead, the stage and the throne fit in the window, and the tree gets what's left. */
.page {
  --gap: 9.6px;
  --masthead-height: 2.3rem; /* When it's squeezed into one row. */
  --throne-width: clamp(13.5rem, 26vw, 17rem); /* When it's beside the tree. */
  display: grid;
  grid-template: auto minmax(0, 1fr) / minmax(0, 1fr) clamp(304px, 25vw, 24rem);
  gap: var(--gap) 12px;
  height: 100dvh;
  padding: 9.6px 14.4px 14.4px;
  background: var(--deep-cloth);
  color: var(--parchment);
  font-size: 1rem;
}

main { display: grid; grid-template: minmax(0, 1fr) auto / minmax(0, 1fr); gap: var(--gap) }
.stage { display: flex; flex-direction: column; gap: var(--gap); min-height: 0 }
aside {
  display: grid;
  grid-template: auto minmax(0, 1fr) minmax(0, 1fr) / minmax(0, 1fr);
  gap: 0.6rem;
  font-size: var(--text);
}

/* In one column, the page is longer than the window by just the parchments. So the button can stay
   in reach while they're scrolled to, and never lie over the stage. */
@variant one-column {
  .page {
    --gap: 6.4px;
    --parchments: calc(41 * var(--text));
    --length: calc(100dvh + var(--gap) + var(--parchments));
    display: flex;
    flex-direction: column;
    height: auto;
    min-height: 100dvh;
    padding: 6.4px 8px;
  }
  main { display: contents }
  aside { flex: none; height: var(--parchments) }
}

@variant sticky-panel {
  .page { max-height: var(--length) }
}

@variant sideways {
  .page { --gap: 6.4px; gap: var(--gap); padding: var(--gap) 8px }
  main { grid-template: minmax(0, 1fr) / minmax(0, 1fr) var(--throne-width) }
}

@variant sideways-in-one-column {
  .page {
    display: grid;
    grid-template: auto minmax(0, 1fr) auto / minmax(0, 1fr) var(--throne-width);
    height: var(--length);
  }
}

@variant cramped-parchments {
  aside { grid-template-rows: max-content repeat(2, minmax(9em, 1fr)); overflow-y: auto }
}
