.throne {
  --gilt: #e2b24a;
  --dark-wax: #8e1a27;
  --wax-shadow: #540d16;
  --miniature-size: 2.9rem;
  display: grid;
  grid-template: "advice power" auto "forecast power" auto / minmax(0, 1fr) clamp(240px, 20vw, 15rem);
  gap: 14.4px 16px;
  margin: 0;
  padding: 9.6px 17.6px;
  border: 2px solid #ffffff14;
  border-radius: 10px;
  background: var(--light-cloth);
  transition: background 0.2s, border-color 0.2s, box-shadow 0.2s;
}

.opening { border-color: var(--honey); background: #4d4314; box-shadow: 0 0 2rem var(--honey-glow) }
.peril { border-color: #e0606a; background: #45191f }

.advice { grid-area: advice; margin: 0; font-size: 1.1rem; font-style: italic; line-height: 1.25 }
.opening .advice { color: var(--honey); font-style: normal; font-weight: 700 }

.forecast {
  grid-area: forecast;
  container-type: inline-size;
  display: flex;
  height: calc(var(--miniature-size) + 2.3rem);
  margin: 0;
  padding: 0;
  list-style: none;
}
.forecast li {
  position: relative;
  display: flex;
  flex: 0 1 5.6rem;
  flex-direction: column;
  align-items: center;
  min-width: 0;
  margin: 0;
  font-size: min(1em, 3.3cqi); /* Seven long names have to fit. */
  line-height: 1.15;
  white-space: nowrap;
  animation: step-up 0.25s;
}
.forecast li + li::before {
  content: "›" / "";
  position: absolute;
  left: -0.15em;
  color: var(--honey);
  font-size: 1.5em;
  line-height: var(--miniature-size);
}
.forecast b { margin-top: 0.2rem }
.forecast small { color: #c2d2c4; font-size: 0.82em }
.face {
  display: flex;
  flex-direction: column;
  align-items: center;
  gap: 0;
  width: 100%;
  padding: 0;
  border-radius: 6px;
  font: inherit;
  white-space: inherit;
  touch-action: manipulation;
  user-select: none;
}
.face:focus-visible { outline-color: var(--honey); outline-offset: 0 }

/* The chosen face lies on a scrap of the parchment that shows its line. */
.face[aria-pressed="true"] {
  background: var(--parchment);
  box-shadow: 0 -3px var(--parchment), 0 2px var(--parchment);
  color: var(--ink);
}
.face[aria-pressed="true"] small { color: var(--faded-ink) }
li:has([aria-pressed="true"])::before,
li:has([aria-pressed="true"]) + li::before { visibility: hidden }

.dead-end span {
  display: grid;
  place-content: center;
  width: var(--miniature-size);
  height: var(--miniature-size);
  border: 2px dashed;
  border-radius: 50%;
  color: #ff9aa2;
  font-size: 1.5em;
}

/* A finished game's forecast has one face at most, which leaves room beside it. */
.review {
  grid-area: forecast;
  z-index: 1;
  place-self: center end;
  width: auto;
  padding: 0.55rem 1rem;
  border: 1px solid var(--gilt);
  border-radius: 2rem;
  background: var(--parchment);
  color: var(--ink);
  font-weight: 700;
}
.review:hover { background: var(--ivory) }

.power { grid-area: power; display: grid; gap: 0.9rem; align-content: center }
.power button {
  height: 4.4rem;
  justify-content: center;
  border: 2px solid var(--gilt);
  border-radius: 2.2rem;
  background: linear-gradient(var(--bright-wax), var(--dark-wax));
  box-shadow: 0 5px 0 var(--wax-shadow), inset 0 2px 0 #ffffff40;
  color: var(--ivory);
  font-size: 1.75rem;
  font-weight: 700;
  letter-spacing: 0.03em;
  text-align: center;
  touch-action: manipulation;
  user-select: none;
}
.power button:hover:enabled { filter: brightness(1.1) }
.power button:active:enabled { translate: 0 4px; box-shadow: 0 1px 0 var(--wax-shadow) }
.power button:disabled { filter: grayscale(0.8) }
button:focus-visible { outline: 2px solid var(--parchment); outline-offset: 3px }
.opening .power button { background: linear-gradient(#ffdc73, #f2a812); color: var(--ink) }

.seals {
  display: flex;
  align-items: center;
  justify-content: center;
  flex-wrap: wrap;
  gap: 0 0.3rem;
  margin: 0;
  font-size: 0.95rem;
}
.seal {
  width: 1.15rem;
  height: 1.15rem;
  border-radius: 48% 54% 45% 55%;
  background: radial-gradient(#e4535c 30%, var(--dark-wax) 40% 46%, var(--wax-rim) 54%);
  transition: scale 0.3s, filter 0.3s;
}
.seal.spent { scale: 0.45; filter: grayscale(1) }

@keyframes step-up { from { opacity: 0; translate: 1rem } }

@variant sticky-panel {
  .throne {
    position: sticky;
    z-index: 2;
    bottom: var(--gap);
    order: 1;
    outline: var(--gap) solid var(--deep-cloth);
  }
}

@variant stacked-panel {
  .throne {
    --miniature-size: 2.2rem;
    grid-template: "advice" "forecast" "power" / minmax(0, 1fr);
    gap: 0.7rem;
    padding: 0.5rem 8px 0.8rem;
  }
  .advice { font-size: 0.88rem; text-align: center }
  .forecast {
    justify-content: center;
    height: calc(var(--miniature-size) + 1.6rem);
    font-size: 0.72rem;
  }
  .power { grid-template-columns: 1fr 8.6rem }
  .power button { height: 3.2rem; font-size: 1.45rem }
  .seals { align-content: center }
  .seals :last-child { width: 100%; text-align: center }
}

/* Beside the tree, the forecast has two rows. */
@variant sideways {
  .throne {
    --miniature-size: clamp(2.2rem, 9vh, 2.9rem);
    grid-template-rows: minmax(3.4rem, auto) auto auto;
    align-content: space-evenly;
    gap: 0.5rem;
    padding: 0.4rem 4.8px;
  }
  .advice { align-self: center }
  .forecast {
    flex-wrap: wrap;
    justify-content: start;
    align-content: start;
    height: calc(2 * var(--miniature-size) + 3.8rem);
    margin-top: 0.2rem;
  }
  .forecast li { flex-basis: 25%; height: 50%; font-size: min(1.1em, 5.4cqi) }
  .power { grid-template-columns: 1fr; gap: 0.6rem; padding: 0 0.3rem }
  .seals { gap: 0.2rem; font-size: 0.88rem }
  .seals :last-child { width: auto }
  .seal { width: 1rem; height: 1rem }
}

@variant sideways-in-one-column {
  .throne {
    position: sticky;
    inset: var(--gap) auto auto;
    grid-area: 2 / 2 / -1;
    height: calc(100dvh - var(--masthead-height) - 3 * var(--gap));
  }
}

@media (forced-colors: active) {
  .seal { background: CanvasText }
}
