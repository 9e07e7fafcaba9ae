.blank {
  min-height: 6rem;
  margin: 0;
  background: repeating-linear-gradient(transparent 0 calc(1.5rem - 1px), var(--ruling) 0 1.5rem);
  font-style: italic;
  line-height: 1.5rem;
}

.kinds { columns: 2 15rem; column-gap: 1.5rem }

h4 {
  margin: 0 0 0.3rem;
  border-bottom: 1px solid var(--ruling);
  font: var(--printed);
  letter-spacing: 0.08em;
  text-transform: uppercase;
  break-after: avoid;
}

ul { margin: 0 0 0.6rem; padding: 0; list-style: none; break-inside: avoid }
li { position: relative; margin: 0; padding: 0.12rem 0 0.18rem 1.3rem; break-inside: avoid }

li::before {
  content: "";
  position: absolute;
  top: 0.25rem;
  left: 0;
  width: 0.8rem;
  height: 0.8rem;
  border: 1.5px solid var(--print);
}

.reason { margin: 0; font-size: 0.75rem; line-height: 1.25 }

@media screen and (prefers-reduced-motion: no-preference) {
  li { animation: written 1.2s ease-out }
}

@keyframes written {
  from { background: #3a339433; opacity: 0 }
  25% { opacity: 1 }
}

@media print {
  .kinds { columns: 3 }
}
