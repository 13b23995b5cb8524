.page {
  display: grid;
  grid-template: auto minmax(0, 1fr) / minmax(0, 1fr) clamp(19rem, 25vw, 24rem);
  gap: 0.6rem 0.75rem;
  height: 100dvh;
  min-height: 38rem;
  padding: 0.6rem 0.9rem 0.9rem;
  background: var(--deep-cloth);
  color: var(--parchment);
}

header { grid-column: 1 / -1; display: flex; align-items: center; justify-content: space-between; gap: 0.3rem 1rem }
h1 { margin: 0; color: var(--honey); font-size: 1.7rem; font-style: italic; white-space: nowrap }

.controls { display: flex; gap: 0.2rem }
.controls button { display: grid; place-content: center; width: 2.4rem; height: 2.4rem; border-radius: 50%; color: inherit }
.controls button:hover:enabled { background: #ffffff1f }

main { display: grid; grid-template: minmax(0, 1fr) auto / minmax(0, 1fr); gap: 0.6rem }
aside { display: grid; grid-template: auto minmax(0, 1fr) minmax(0, 1fr) / minmax(0, 1fr); gap: 0.6rem }
