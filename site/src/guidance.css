h2 { margin: 0; outline: none; color: var(--wax); font-size: 1.35em; line-height: 1.2 }

.prologue {
  grid-area: goal;
  margin: 0.3rem;
  padding: 0.3rem;
  border-radius: 4px;
  background: var(--parchment);
  box-shadow: inset 0 0 1.6rem var(--parchment-stain), 0 4px 1rem #0008;
  color: var(--ink);
  font-size: 0.92rem;
  text-align: center;
}
.prologue h2 { font-size: 1.1rem }
.prologue p { margin: 0.2rem 0 0; line-height: 1.25; text-wrap: balance }

.plan {
  margin: 0;
  padding: 0.25rem 1rem;
  border-radius: 10px;
  background: #2b2757;
  text-align: center;
}
.plan b { color: var(--honey); white-space: nowrap }

.help { width: min(40em, 100vw - 1rem); max-width: none; line-height: 1.35 }
.help span { display: inline-flex; align-items: center; gap: 0.2em; vertical-align: bottom }
.help p { margin: 0.7rem 0 0; color: inherit }

/* The goal lies over the foot of a large tree, where few have been born yet. */
@variant large-tree {
  .prologue { position: absolute; inset: auto 1rem 0.3rem; grid-area: auto; margin: auto }

  @variant tall {
    .prologue { bottom: 0.7rem; max-width: 42rem; padding: 0.55rem 1.2rem; font-size: 1rem }
    .prologue h2 { font-size: 1.35rem }
  }
}

@variant small-guidance {
  .prologue, .plan { font-size: 0.78rem }
  .prologue { position: relative; margin-top: -1.3rem } /* Over the sixth generation's row. */
  .prologue h2 { font-size: 0.92rem }
  .prologue p { margin-top: 0.1rem; line-height: 1.15 }
  .plan { padding: 0.15rem 0.4rem; line-height: 1.15 }
}
