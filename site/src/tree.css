@property --unit { syntax: "<length>"; inherits: true; initial-value: 1px }

/* The canvas's em is drawn 100 pixels long at any zoom, so a query in ems asks how large it looks. */
.canvas { container-type: size; width: 100cqw; height: 100cqh; font-size: calc(100px / var(--zoom)) }
.tree {
  --thread: #6f9a8a;
  --unit: calc(min(100cqw / 1000, 100cqh / 570) * var(--zoom)); /* How long the drawing's unit looks. */
  display: block;
  width: 100%;
  height: 100%;
  /* The leads' names look at least 10.8 pixels high. The tangent divides one length by another. */
  font-size: clamp(13.5px, 1px * tan(atan2(10.8px, var(--unit))), 60px);
  user-select: none;
}
text { text-anchor: middle }

.descent {
  fill: none;
  stroke: var(--thread);
  stroke-width: 1.5;
  stroke-dasharray: 1;
  animation: draw 0.7s;
}
.descent.tangled { stroke: #b9788a }
.descent.traced { stroke: #fff; stroke-width: 4 }
.tree:has(.traced) :is(.descent:not(.traced), .expected, .marriage) { opacity: 0.35 }
.expected { fill: none; stroke: var(--thread); stroke-dasharray: 2 4 }
.marriage {
  fill: none;
  stroke: var(--rose);
  stroke-width: 1.8;
  stroke-dasharray: 0 5;
  stroke-linecap: round;
  animation: appear 1s;
}

.hop {
  fill: none;
  stroke: var(--honey);
  stroke-width: 2.5;
  stroke-dasharray: 6 8;
  stroke-linecap: round;
  animation: march 0.5s linear infinite;
}
.hop.open { stroke-width: 4 }
marker { fill: var(--honey) }

.relative { outline: none; animation: appear 0.5s }
.relative:focus-visible { outline: 2px solid var(--parchment) }
.medallion { transition: scale 0.5s; animation: sprout 0.7s var(--spring) }
.name {
  fill: #a9c2b8;
  font-size: 13.5px;
  stroke: var(--cloth);
  stroke-width: 0.36em; /* This keeps lines and arrows off the letters. */
  paint-order: stroke;
  stroke-linejoin: round;
}

/* The frame's fill is a shade, which lifts from those who matter today. */
.frame { fill: var(--cloth-shade); stroke: #4b7468; stroke-width: 2; transition: fill 0.4s, stroke 0.4s }
:is(.in-line, .on-path) .frame { fill: transparent; stroke: var(--parchment) }
:is(.in-line, .on-path) .name { fill: var(--parchment) }
.lead .medallion { scale: 1.12 }
.lead .frame { fill: transparent; stroke: var(--honey); stroke-width: 3 }
.lead .name {
  --wish: clamp(var(--from), var(--x) - var(--width) / 2, var(--to) - var(--width));
  --start: clamp(var(--before), var(--wish), 1000px - var(--after) - var(--width));
  fill: var(--honey);
  font-size: 1em;
  font-weight: 700;
  /* It grows downward, as far as the picture's foot allows, and sideways within its Berth. */
  translate: calc(var(--start) + var(--width) / 2 - var(--x))
    min(0.7 * (1em - 13.5px), 533px - var(--y) - 0.3em);
}
.dead .medallion { scale: 0.8; filter: saturate(0.45) }
.dead .frame { fill: var(--cloth-gloom); stroke: #3a5a51 }
.dead .name { fill: #7c998f; font-style: italic }

.position circle { fill: var(--parchment); stroke: var(--cloth); stroke-width: 1.5 }
.position text { fill: var(--ink); font: 700 11px var(--font-sans) }
.position.first circle { fill: var(--wax); stroke: var(--parchment) }
.position.first text { fill: #fff }
.ship { animation: appear 0.5s }
.omen:not(.unborn) { translate: 19px -16px }
.omen + .omen { translate: 23px 6px }
.ripple { fill: none; stroke: var(--parchment); stroke-width: 2; animation: ripple 0.7s infinite }

.crown, .swarm, .hop, .omen { pointer-events: none }
.crown { transition: translate 0.3s var(--spring) }
.orbit { animation: orbit 3s linear infinite }
.orbit:nth-child(2) { transform: rotate(130deg); animation-duration: 4.1s }
.orbit:nth-child(3) { transform: rotate(250deg); animation-duration: 5.3s }

/* Below 0.8 of its size, the leads' names grow. Below 0.55, the others are too small to read.
   Neither happens in a large window, and saying so spares most tests from needing Chromium. */
@variant maybe-small-tree {
  @container (width < 8em) or (height < 4.56em) {
    .crowded { display: none }
  }

  @container (width < 5.5em) or (height < 3.135em) {
    .relative:not(.lead) .name { display: none }
  }
}

@keyframes appear { from { opacity: 0 } }
@keyframes draw { from { stroke-dashoffset: 1 } }
@keyframes march { to { stroke-dashoffset: -14 } }
@keyframes sprout { from { scale: 0 } }
@keyframes ripple { to { scale: 1.7; opacity: 0 } }
@keyframes orbit { to { rotate: 1turn } }
