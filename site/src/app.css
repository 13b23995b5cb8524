.page {
  display: grid;
  grid-template: auto minmax(0, 1fr) / minmax(0, 1fr) clamp(19rem, 25vw, 24rem);
  gap: 0.6rem 0.75rem;
  height: 100dvh;
  min-height: 38rem;
  padding: 0.6rem 0.9rem 0.9rem;
  background: var(--deep-cloth);
  color: var(--parchment);
}

main { display: grid; grid-template: minmax(0, 1fr) auto / minmax(0, 1fr); gap: 0.6rem }
aside {
  display: grid;
  grid-template: auto minmax(0, 1fr) minmax(0, 1fr) / minmax(0, 1fr);
  gap: 0.6rem;
}

/* In one column, the button stays in reach while the parchments are scrolled to. */
@media (width < 64rem) {
  .page {
    display: flex;
    flex-direction: column;
    height: auto;
    min-height: 100dvh;
    padding: 0.4rem 0.5rem;
  }
  main { display: contents }
  aside { grid-template-rows: auto 14rem 14rem }
}
