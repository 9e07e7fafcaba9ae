.scene {
  display: block;
  flex: none;
  width: 100%;
  height: auto;
  background: linear-gradient(#cfe6ea, #f3f4dc);
  stroke-linecap: round;
  stroke-linejoin: round;
}

.hills { fill: #d3e3bd }
.grass { fill: var(--leaf) }

.unknown { fill: #fff8; stroke: #7c8873; stroke-width: 2; stroke-dasharray: 6 7 }
text { fill: #66725e; font: 700 40px var(--font-heading); text-anchor: middle }

.tree { scale: 0.85 }
.tree.short { scale: 0.62 }
.tree.tall { scale: 1.02 }

.cuts {
  fill: none;
  stroke: #ff7a00;
  stroke-width: 3.5;
  stroke-dasharray: 6 6;
  filter: drop-shadow(0 0 1px white);
}

.overhead { fill: none; stroke: #26352b }
.overhead.unsure { opacity: 0.5; stroke-dasharray: 4 7 }
.poles { stroke-width: 4 }
.lines { stroke: var(--red-ink); stroke-width: 2 }

.log, .pulley { fill: #8a6240; stroke: #26352b; stroke-width: 2 }
.log ellipse, .pulley { fill: #f0d49a }
.rope { stroke: #e0680f; stroke-width: 2 }
.lowered { translate: 0 76px }

@media (prefers-reduced-motion: no-preference) {
  .tree { transition: scale 0.5s }
  .thing { animation: appear 0.3s ease-out }
  .falling { animation: fall 1.1s both }
  .swinging { animation: swing 2.6s ease-in-out both }
  .paying-out { animation: pay-out 2.6s ease-in-out both }
  .lowered { animation: lower 2.6s ease-in-out both }
}

@keyframes appear {
  from { opacity: 0; translate: 0 8px }
}

@keyframes fall {
  0%, 20% { translate: 0 -96px; rotate: -14deg; animation-timing-function: ease-in }
  70% { translate: 0 0; rotate: 6deg; animation-timing-function: ease-out }
  85% { translate: 0 -7px; animation-timing-function: ease-in }
}

@keyframes swing {
  0% { rotate: -80deg }
  30% { rotate: 20deg }
  55% { rotate: -8deg }
  80% { rotate: 3deg }
}

@keyframes pay-out {
  0%, 30% { scale: 1 0.5 }
}

@keyframes lower {
  0%, 30% { translate: 0 38px }
}
