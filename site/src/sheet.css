/* The yellow leaf of a carbon pad, with the pink and white leaves showing behind it. */
.sheet {
  position: relative;
  padding: 2.4rem 2rem 1.25rem;
  outline: none;
  background: var(--paper) linear-gradient(115deg, #fff5, transparent 35%, #c9a82c1c);
  box-shadow: 5px 6px 0 #f0c4c6, 9px 12px 0 #e9e9e4, 10px 18px 32px #0007;
  color: var(--print);
  container-type: inline-size;
  scroll-margin-top: 0.5rem;
}

/* The perforations. */
.sheet::before {
  content: "";
  position: absolute;
  inset: 1rem 0 auto;
  height: 4px;
  background: radial-gradient(circle, var(--forest) 1.3px, transparent 1.8px) 0 0 / 8px 4px;
}

header {
  display: flex;
  align-items: end;
  gap: 1rem;
  padding-bottom: 0.5rem;
  border-bottom: 4px double var(--print);
}

.firm { flex: 1; margin: 0; font: 700 1.7rem / 1.05 var(--font-heading) }

h2 {
  margin: 0;
  font: var(--printed);
  font-size: 1.25rem;
  line-height: 1.1;
  letter-spacing: 0.06em;
  text-align: end;
  text-transform: uppercase;
}

.serial {
  align-self: center;
  margin: 0;
  color: var(--red-ink);
  font: 1.25rem var(--font-heading);
  white-space: nowrap;
}

header small {
  display: block;
  color: inherit;
  font: var(--printed);
  letter-spacing: 0.2em;
  text-transform: uppercase;
}

h3 {
  margin: 0.8rem 0 0.6rem;
  padding: 0.15rem 0.5rem;
  background: var(--print);
  color: var(--paper);
  font: var(--printed);
  letter-spacing: 0.16em;
  text-transform: uppercase;
  break-after: avoid;
}

dl { display: block; min-width: 0; margin: 0 }
dt { color: inherit; font: var(--printed); letter-spacing: 0.08em; text-transform: uppercase }
dd { margin: 0; overflow-wrap: anywhere; white-space: pre-line }
dd p { margin: 0.15rem 0 0; font-size: 0.8125rem }

.entry, .side {
  display: grid;
  grid-template-columns: 4.6rem minmax(0, 1fr);
  align-items: baseline;
  padding: 0.3rem 0 0.15rem;
  border-bottom: 1px solid var(--ruling);
  break-inside: avoid;
}

.pair { display: grid; grid-template-columns: 12rem minmax(0, 1fr) }
.pair .entry:last-child { grid-template-columns: 3rem minmax(0, 1fr) }
.entry dd { min-height: 1.3em }
.entry dd:empty { align-self: start }

.side { grid-template-columns: 3.3rem minmax(0, 1fr); padding-block: 0.4rem }
.side:last-child { border: none }
.gap { color: var(--pencil); white-space: nowrap }

.zone { padding: 0.05rem 0.35rem; border: 1.5px solid; text-transform: uppercase }
.zone.lower { border-color: var(--carbon); background: var(--carbon); color: var(--paper) }
.zone.under_wires { border-color: var(--red-ink); background: var(--red-ink); color: white }
.zone.guard { background: #3a339422 }
.zone.unsurveyed { border-style: dashed; color: var(--pencil) }

.top { display: grid; grid-template-columns: minmax(0, 1fr) 14rem; gap: 0.5rem; margin-top: 0.3rem }

.block { break-inside: avoid }
.block:has(h4) { margin-bottom: 0.6rem; border-bottom: 1.5px solid var(--print) }

.heading { display: flex; align-items: center; gap: 0.6rem }
.heading button { flex: none; border: 1px solid; background: none; color: var(--print) }
.heading button:hover { background: #fff8 }

h4 { display: flex; flex: 1; align-items: baseline; gap: 0.6rem; min-width: 0; margin: 0 }
h4 b { flex: none; padding: 0 0.5rem; border: 2px solid; font: var(--printed); font-size: 1.125rem }
h4 span { min-width: 0; font-size: 1rem; font-weight: 700; overflow-wrap: anywhere }

.crown {
  display: grid;
  grid-template-columns: 17rem minmax(0, 1fr);
  align-items: center;
  gap: 1.25rem;
  border-bottom: 1px solid var(--ruling);
}

.stamp-box { display: grid; place-items: center; min-height: 5.75rem }

.stamp {
  margin: 0;
  padding: 0.35rem 0.7rem;
  border: 5px double;
  border-radius: 8px;
  color: var(--pencil);
  font: var(--printed);
  letter-spacing: 0.08em;
  text-align: center;
  text-transform: uppercase;
  rotate: -7deg;
}

.stamp strong {
  display: block;
  font-size: 1.5rem;
  font-weight: 800;
  letter-spacing: 0.03em;
  line-height: 1.05;
}

.stamp.wires, .stamp.doubt { color: var(--red-ink); rotate: -10deg }
.stamp.wires strong, .stamp.doubt strong { font-size: 2.25rem }
.stamp.stuck { color: var(--amber-ink) }
.stamp.ready { color: #1f6b3d; rotate: -4deg }

.notice {
  margin: 0.6rem 0 0;
  padding: 0.3rem 0.6rem;
  border: 2px solid;
  color: var(--red-ink);
  font-size: 0.8125rem;
  font-weight: 700;
}

.notice.quiet { border: 1px dashed; color: var(--pencil); font-weight: 400 }
.notice.too-wide { color: var(--amber-ink) }

footer {
  margin-top: 0.6rem;
  padding-top: 0.5rem;
  border-top: 1.5px solid var(--print);
  font-size: 0.6875rem;
  line-height: 1.35;
}

.running-foot {
  margin: 0.4rem 0 0;
  font: var(--printed);
  letter-spacing: 0.08em;
  text-transform: uppercase;
}

.running-foot.held { color: var(--red-ink) }

@container (width < 33rem) {
  .top, .crown { grid-template-columns: minmax(0, 1fr); gap: 0.25rem }
  .stamp-box { order: -1; min-height: 7rem }
  .firm { font-size: 1.25rem }
  h2, .serial { font-size: 0.9375rem }
  header { gap: 0.6rem }
  header small { letter-spacing: 0.1em }
}

@media screen and (width < 60rem) {
  .sheet { margin-right: 9px; padding-inline: 1rem }
}

@media screen and (prefers-reduced-motion: no-preference) {
  .stamp:not(.unchecked) { animation: thump 0.22s cubic-bezier(0.6, 0, 1, 0.7) }
}

@keyframes thump {
  from { opacity: 0; scale: 1.5 }
}

@media print {
  .sheet {
    /* Padding under the foot might not fit, and would take the foot with it to another side. */
    padding: 0.25rem 0.25rem 0;
    background: none;
    box-shadow: none;
    print-color-adjust: exact;
    zoom: 0.82;
  }

  .sheet::before { content: none }
  .heading button { display: none }

  /* Where it can, the small print takes some of the list along to a new side. */
  footer { break-before: avoid; break-inside: avoid }

  /* A table's foot is printed on every page. Chromium can lose a fixed line on a second print. */
  .sheet { display: table; width: 100%; table-layout: fixed }
  .running-foot { display: table-footer-group; line-height: 2.2; break-inside: avoid }
}
