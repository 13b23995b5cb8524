.epilogue { width: min(47rem, 100vw - 1rem); max-width: none }

header { --miniature-size: 5rem; --bees-width: 7rem; display: grid; justify-items: center; gap: 0.4rem; padding-top: 0.8rem; text-align: center }
h2 { margin: 0; outline: none; color: var(--wax); font-size: 2rem; font-style: italic; line-height: 1.1 }
p { margin: 0 }
footer { display: flex; flex-wrap: wrap; justify-content: center; gap: 0.5rem }

.epilogue :global(:is(table, tr, th, td)) { background: none }
b, i { white-space: normal }
