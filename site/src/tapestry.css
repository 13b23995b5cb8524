.tapestry {
  position: relative;
  border: 3px double #a8863a;
  border-radius: 10px;
  background:
    radial-gradient(transparent 55%, #0005),
    repeating-linear-gradient(45deg, #ffffff06 0 1px, transparent 1px 22px),
    repeating-linear-gradient(-45deg, #ffffff06 0 1px, transparent 1px 22px),
    var(--cloth);
}

.picture { height: 100% }

/* The zoom buttons go at the top, where the tree is narrow and they cover nobody. */
.picture :global(div:has(> button)) { inset: 0.7rem auto auto 13rem }
.picture :global(button) { border: none; background: #17413a; color: var(--parchment) }

p, ul, li { margin: 0 }

.almanac, .gazette {
  position: absolute;
  z-index: 1;
  top: 0.7rem;
  font-size: 0.92rem;
  pointer-events: none;
}
.almanac { left: 1.1rem }
.year { font-size: 3rem; font-variant-numeric: tabular-nums; line-height: 1 }
.candle { width: 10.5rem; margin: 0.2rem 0; border-radius: 3px; background: #ffffff1f }
.candle div {
  height: 5px;
  border-radius: inherit;
  background: var(--honey);
  transition: width 0.4s linear;
}

.gazette { right: 0.9rem; padding: 0 }
.gazette li {
  display: flex;
  align-items: center;
  justify-content: end;
  gap: 0.4rem;
  animation: announce 0.5s;
}
.gazette li + li { opacity: 0.65 }

@keyframes announce { from { color: var(--honey); translate: -1rem } }

@media (height < 46rem), (width < 64rem) {
  .gazette li:nth-child(n + 4) { display: none }
}

@media (width < 64rem) {
  .picture { height: auto; aspect-ratio: 1000 / 570 }
}

@media (width < 46rem) {
  .almanac, .gazette { position: static; padding: 0.4rem 0.7rem 0 }
  .almanac { display: grid; grid-template-columns: auto 1fr; column-gap: 0.8rem; align-items: end }
  .year { grid-row: span 2; font-size: 2.3rem }
  .candle { width: auto }
  .picture :global(div:has(> button)) { inset: 0 auto auto 0.4rem }
  .gazette li { justify-content: center; white-space: nowrap }
  .gazette li + li { display: none }
}
