.epilogue { width: min(38em, 100vw - 1rem); max-width: none }
.covered, .covered::backdrop { opacity: 0 }

header {
  --miniature-size: 5rem;
  --bees-width: 7rem;
  display: grid;
  justify-items: center;
  gap: 0.4rem;
  padding-top: 0.8rem;
  text-align: center;
}
h2 {
  margin: 0;
  outline: none;
  color: var(--wax);
  font-size: calc(2 * var(--text));
  font-style: italic;
  line-height: 1.1;
}
p { margin: 0 }
footer {
  position: sticky;
  z-index: 3;
  bottom: 0;
  padding: 0.3rem;
  background: var(--parchment);
  box-shadow: 0 1.6rem var(--parchment);
  display: flex;
  flex-wrap: wrap;
  justify-content: center;
  gap: 0.5rem;
}

.epilogue :global(:is(table, tr, th, td)) { --row-background: var(--parchment); background: none }
.epilogue :global(:is(th, td)) { padding: 0.2rem 0.5rem; box-shadow: none }
.epilogue :global(th) { font-size: calc(0.93 * var(--text)) }
.entry { display: grid; line-height: 1.15; white-space: normal }
.entry i { color: var(--faded-ink) }

@variant narrow {
  .epilogue { padding: 0.8rem }
  .epilogue :global(table) { font-size: calc(0.85 * var(--text)) }
  h2 { font-size: calc(1.5 * var(--text)) }
}
