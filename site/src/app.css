/* The masthead, the stage and the throne fit in the window, and the tree gets what's left. */
.page {
  --gap: 0.6rem;
  --masthead-height: 2.3rem; /* When it's squeezed into one row. */
  --throne-width: clamp(13.5rem, 26vw, 17rem); /* When it's beside the tree. */
  display: grid;
  grid-template: auto minmax(0, 1fr) / minmax(0, 1fr) clamp(19rem, 25vw, 24rem);
  gap: var(--gap) 0.75rem;
  height: 100dvh;
  padding: 0.6rem 0.9rem 0.9rem;
  background: var(--deep-cloth);
  color: var(--parchment);
}

main { display: grid; grid-template: minmax(0, 1fr) auto / minmax(0, 1fr); gap: var(--gap) }
.stage { display: flex; flex-direction: column; gap: var(--gap); min-height: 0 }
aside {
  display: grid;
  grid-template: auto minmax(0, 1fr) minmax(0, 1fr) / minmax(0, 1fr);
  gap: 0.6rem;
}

/* In one column, the page is longer than the window by just the parchments. So the button can stay
   in reach while they're scrolled to, and never lie over the stage. */
@media (width < 64rem) {
  .page {
    --gap: 0.4rem;
    --parchments: 41rem;
    --length: calc(100dvh + var(--gap) + var(--parchments));
    display: flex;
    flex-direction: column;
    height: auto;
    min-height: 100dvh;
    padding: 0.4rem 0.5rem;
  }
  main { display: contents }
  aside { flex: none; height: var(--parchments) }
}

@media (width < 64rem) and (height >= 34rem) {
  .page { max-height: var(--length) }
}

/* In a short window, the throne goes beside the tree. */
@media (height < 38rem) and (width >= 34rem) {
  .page { --gap: 0.4rem; gap: var(--gap); padding: var(--gap) 0.5rem }
  main { grid-template: minmax(0, 1fr) / minmax(0, 1fr) var(--throne-width) }
}

@media (height < 38rem) and (34rem <= width < 64rem) {
  .page {
    display: grid;
    grid-template: auto minmax(0, 1fr) auto / minmax(0, 1fr) var(--throne-width);
    height: var(--length);
  }
}

@media (height < 38rem) and (width >= 64rem) {
  aside { grid-template-rows: max-content minmax(9rem, 1fr) minmax(9rem, 1fr); overflow-y: auto }
}
