@import "stet/look";

@palette { color: #2f6b45; gray: warm }

:root {
  --font-heading: "Iowan Old Style", "Palatino Linotype", Palatino, Georgia, "Liberation Serif", serif;
  --radius: 10px;
  --forest: #1b3327;
  --leaf: #2f6b45;
  --leaf-tint: #e6f0dc;
  --cream: #fbf8ef;
  --edge: #d9d3c0;
  --hi-vis: #f08a24;

  /* The sheet has two kinds of mark: what the printer printed, and what came through the carbon. */
  --paper: #fbf2c6;
  --print: #3c4436;
  --printed: 700 0.75rem / 1.4 "Arial Narrow", "Avenir Next Condensed", "Liberation Sans Narrow", sans-serif-condensed, sans-serif;
  --ruling: #3c44364d;
  --carbon: #3a3394;
  --pencil: #6b6450;
  --amber-ink: #9a4e08;
  --red-ink: #b8232b;
}

.carbon {
  color: var(--carbon);
  font: 0.875rem / 1.3 "Courier Prime", "Liberation Mono", Courier, monospace;
  text-shadow: 0 0 1.2px #3a339466;
}

@media screen {
  body {
    background: var(--forest) radial-gradient(90rem 50rem at 70% 0, #2d5240, transparent) no-repeat;
  }
}

/* On a phone, a toast has to stay clear of the form's buttons. */
@media (width < 60rem) {
  .toasts { --toasts-inset: auto 1rem 5rem auto }
}

@page {
  margin: 10mm;

  @bottom-right {
    content: "Page " counter(page) " of " counter(pages);
    font: 700 8pt sans-serif;
    vertical-align: top;
  }
}

@media print {
  :root { --paper: white }

  /* Stet's look leaves room under the page for a notice, which could take a side of its own. */
  body { padding: 0 }

  /* Stet's look would print an open dialog in place of the sheet. */
  dialog { display: none }
}
