.plan {
  width: 100%;
  max-width: 17rem;
  height: auto;
  margin: auto;
  fill: currentColor;
  font-weight: 700;
  text-anchor: middle;

  /* The tree's heading above and its wires below come into view with it. */
  scroll-margin-block: 6rem 3rem;
}

.shadings { position: absolute; fill: currentColor }
pattern path { stroke: currentColor; stroke-width: 1.1 }
.spark { fill: var(--paper); stroke: none }
.side { cursor: pointer }

.quarter { stroke: currentColor; stroke-width: 1.5; stroke-linejoin: round }
.unsurveyed { stroke: var(--pencil); stroke-dasharray: 4 3 }

.caption { font-size: 11.5px }
.caption rect { fill: var(--paper) }
.trunk { fill: var(--paper); stroke: currentColor; stroke-width: 1.3 }

.compass { fill: var(--print); font: var(--printed); font-size: 13px; text-shadow: none }
.compass circle { fill: transparent }

.wires { fill: var(--red-ink); stroke: var(--red-ink); stroke-width: 2.2; pointer-events: none }
.bolt { stroke-width: 1 }

@media screen {
  .here .compass circle { fill: var(--hi-vis) }
  .here .compass text { fill: black }
}
