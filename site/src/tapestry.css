.tapestry {
  position: relative;
  border: 3px double #a8863a;
  border-radius: 10px;
  background:
    radial-gradient(transparent 55%, #0005),
    repeating-linear-gradient(45deg, #ffffff06 0 1px, transparent 1px 22px),
    repeating-linear-gradient(-45deg, #ffffff06 0 1px, transparent 1px 22px),
    var(--cloth);
}

p, ul, li { margin: 0 }

.almanac, .gazette { position: absolute; top: 0.7rem; font-size: 0.92rem; pointer-events: none }
.almanac { left: 1.1rem }
.year { font-size: 3rem; font-variant-numeric: tabular-nums; line-height: 1 }
.candle { width: 10.5rem; margin: 0.2rem 0; border-radius: 3px; background: #ffffff1f }
.candle div { height: 5px; border-radius: inherit; background: var(--honey); transition: width 0.4s linear }

.gazette { right: 0.9rem; padding: 0 }
.gazette li { display: flex; align-items: center; justify-content: end; gap: 0.4rem; animation: announce 0.5s }
.gazette li + li { opacity: 0.65 }

@keyframes announce { from { color: var(--honey); translate: -1rem } }
