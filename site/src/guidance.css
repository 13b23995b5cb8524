h2 { margin: 0; outline: none; color: var(--wax); font-size: 1.35rem; line-height: 1.2 }

.prologue {
  position: absolute;
  inset: auto 1rem 0.7rem;
  max-width: 42rem;
  margin: auto;
  padding: 0.55rem 1.2rem;
  border-radius: 4px;
  background: var(--parchment);
  box-shadow: inset 0 0 1.6rem #b98c3a55, 0 4px 1rem #0008;
  color: var(--ink);
  text-align: center;
}
.prologue p { margin: 0.2rem 0 0; line-height: 1.25; text-wrap: balance }

.prophecy {
  margin: 0;
  padding: 0.25rem 1rem;
  border-radius: 10px;
  background: #2b2757;
  text-align: center;
}
.prophecy b { color: var(--honey) }

.help { width: min(40rem, 100vw - 1rem); max-width: none; line-height: 1.35 }
.help span { display: inline-flex; align-items: center; gap: 0.2em; vertical-align: bottom }
.help p { margin: 0.7rem 0 0; color: inherit }

@media (height < 46rem) {
  .prologue { bottom: 0.3rem; max-width: none; padding: 0.3rem; font-size: 0.92rem }
  .prologue h2 { font-size: 1.1rem }
}

@media (width < 64rem) {
  .prologue {
    position: static;
    max-width: none;
    margin: 0.4rem;
    padding: 0.5rem;
    font-size: 0.9rem;
  }
  .prologue h2 { font-size: 1.05rem }
}
