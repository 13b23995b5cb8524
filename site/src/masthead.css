header {
  grid-column: 1 / -1;
  display: flex;
  align-items: center;
  justify-content: space-between;
  gap: 0.3rem 1rem;
}
h1 { margin: 0; color: var(--honey); font-size: 1.7rem; font-style: italic; white-space: nowrap }

button { display: grid; flex: none; place-items: center; width: auto; color: inherit }
button:hover:enabled { background: var(--sheen) }
button:focus-visible { outline: 2px solid var(--parchment); outline-offset: -2px }

nav { --bees-width: 3rem; display: flex; gap: 0.15rem; overflow-x: auto; scrollbar-width: thin }
nav button {
  grid-template-rows: auto 1rem;
  padding: 0.2rem 0.7rem;
  border-radius: 6px;
  line-height: 1.2;
}
nav button[aria-pressed="true"] {
  background: var(--light-cloth);
  box-shadow: inset 0 0 0 1px var(--brass);
  color: var(--honey);
}

.controls { display: flex }
.controls button { width: 2.3rem; height: 2.3rem; border-radius: 50% }

@variant crowded-masthead {
  header { flex-wrap: wrap; column-gap: 0 }
  h1 { font-size: min(1.4rem, 5.4vw) } /* A second row would take room from the tree. */
  nav { order: 1; width: 100% }
}

@variant small-kingdoms {
  nav { --bees-width: 2.4rem }
  nav button { grid-template-rows: auto 0.8rem; padding: 0.1rem 0.5rem; font-size: 0.88rem }
}

@variant squeezed-masthead {
  header { flex-wrap: nowrap; column-gap: 0.5rem; height: var(--masthead-height) }
  h1 { font-size: 1.1rem }
  nav { order: 0; width: auto }
}
