/* Only the openings scroll, so all the rest stays in view. */
.look-back {
  display: flex;
  flex-direction: column;
  gap: 0.8rem;
  width: min(46 * var(--text), 100vw - 1rem);
  max-width: none;
  max-height: calc(100dvh - 1rem);
  padding: 1rem 1.4rem 1.2rem;
  line-height: 1.25;
}
.look-back > * { flex: none; margin: 0 }

header { display: flex; align-items: center; justify-content: space-between; gap: 0.5rem }
h2 { margin: 0; color: var(--wax); font-size: calc(1.6 * var(--text)); font-style: italic; line-height: 1.1 }
p { margin: 0; color: inherit }

.verdict { display: flex; flex-wrap: wrap; align-items: center; justify-content: center; gap: 0.5rem 1rem }
.verdict button { font-size: calc(1.05 * var(--text)); font-variant-numeric: tabular-nums; font-weight: 700 }
.loss { flex: 1 1 16rem; font-size: calc(1.1 * var(--text)); font-weight: 700 }

.look-back > .openings {
  flex: 0 1 auto;
  min-height: 2.2rem;
  padding: 0.7rem 0 0;
  border-top: 1px solid var(--wax-rule);
  overflow-y: auto;
  scrollbar-width: thin;
  list-style: none;
}
p.openings { color: var(--faded-ink); font-style: italic }
li { margin: 0; padding: 0.1rem 0 0.1rem 0.6rem; border-left: 0.35rem solid #f2b21e }
li + li { margin-top: 0.45rem }

@variant small-look-back {
  .look-back { gap: 0.5rem; padding: 0.5rem 0.8rem 0.7rem; font-size: calc(0.92 * var(--text)) }
  h2 { font-size: calc(1.25 * var(--text)) }
  .loss { font-size: var(--text) }
}
