section {
  display: flex;
  flex-direction: column;
  min-height: 0;
  padding: 0.55rem 0.85rem 0.6rem;
  border-radius: 4px;
  background: var(--parchment);
  box-shadow: inset 0 0 1.6rem var(--parchment-stain);
  color: var(--ink);
  font-size: calc(0.95 * var(--text));
  line-height: 1.2;
  overflow-anchor: none; /* Or the page would scroll to follow a row that moves up the line. */
}

h2 {
  margin: 0 0 0.35rem;
  padding-bottom: 0.25rem;
  border-bottom: 1px solid var(--wax-rule);
  color: var(--wax);
  font-size: calc(1.1 * var(--text));
  font-variant: small-caps;
  letter-spacing: 0.03em;
}

ol, li, p { margin: 0 }
ol { padding: 0; overflow: hidden auto; scrollbar-width: thin }
p, i, small { color: var(--faded-ink) }
small { font-size: 0.88em; white-space: nowrap }

.law ol { padding-left: calc(1.7 * var(--text)); list-style: upper-roman }
.law li + li { margin-top: 0.25rem }
.law li::marker { color: var(--wax); font-weight: 700 }

.succession { --miniature-size: calc(1.55 * var(--text)) }
.succession li {
  display: flex;
  align-items: center;
  gap: 0.4rem;
  padding: 2px 0;
  animation: fresh-ink 1.2s;
}
.succession li div { flex: 1; line-height: 1; overflow-wrap: anywhere }
.succession .beekeeper { border-radius: 4px; background: var(--honey-wash) }
.place { min-width: var(--text); color: var(--wax); font-weight: 700; text-align: right }
.tangled { color: #a32a63 }

.chronicle li {
  display: grid;
  grid-template-columns: 1fr auto;
  column-gap: 0.5rem;
  padding: 0.2rem 0;
  animation: fresh-ink 1.2s;
}
.chronicle small { color: var(--wax); font-weight: 700 }
.chronicle i { grid-column: 1 / -1 }

@keyframes fresh-ink { from { background: var(--honey) } }

/* Without this, Chromium may give a swipe on the button's panel to the list that lies under it. */
@variant one-column {
  ol { will-change: scroll-position }
}
