/* The masthead, the stage and the throne fit in the window, and the tree gets what's left. */
.page {
  --gap: 9.6px;
  --masthead-height: 2.3rem; /* When it's squeezed into one row. */
  --throne-width: clamp(13.5rem, 26vw, 17rem); /* When it's beside the tree. */
  display: grid;
  grid-template: auto minmax(0, 1fr) / minmax(0, 1fr) clamp(304px, 25vw, 24rem);
  gap: var(--gap) 12px;
  height: 100dvh;
  padding: 9.6px 14.4px 14.4px;
  background: var(--deep-cloth);
  color: var(--parchment);
  font-size: 1rem;
}

main { display: grid; grid-template: minmax(0, 1fr) auto / minmax(0, 1fr); gap: var(--gap) }
.stage { display: flex; flex-direction: column; gap: var(--gap); min-height: 0 }
aside {
  display: grid;
  grid-template: auto minmax(0, 1fr) minmax(0, 1fr) / minmax(0, 1fr);
  gap: 0.6rem;
  font-size: var(--text);
}

/* In one column, the page is longer than the window by just the parchments. So the button can stay
   in reach while they're scrolled to, and never lie over the stage. */
@media (width < 1024px) {
  .page {
    --gap: 6.4px;
    --parchments: calc(41 * var(--text));
    --length: calc(100dvh + var(--gap) + var(--parchments));
    display: flex;
    flex-direction: column;
    height: auto;
    min-height: 100dvh;
    padding: 6.4px 8px;
  }
  main { display: contents }
  aside { flex: none; height: var(--parchments) }
}

@media (width < 1024px) and (height >= 544px) {
  .page { max-height: var(--length) }
}

/* In a short window, the throne goes beside the tree. */
@media (height < 608px) and (width >= 544px) {
  .page { --gap: 6.4px; gap: var(--gap); padding: var(--gap) 8px }
  main { grid-template: minmax(0, 1fr) / minmax(0, 1fr) var(--throne-width) }
}

@media (height < 608px) and (544px <= width < 1024px) {
  .page {
    display: grid;
    grid-template: auto minmax(0, 1fr) auto / minmax(0, 1fr) var(--throne-width);
    height: var(--length);
  }
}

/* A query's rem is the text size that was asked for, which the parchments have. */
@media (height < 38rem) and (width >= 1024px) {
  aside { grid-template-rows: max-content repeat(2, minmax(9em, 1fr)); overflow-y: auto }
}
