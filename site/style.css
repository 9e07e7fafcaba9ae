@import "stet/look";

@palette { color: #2f6b45; gray: warm }

:root {
  --font-heading: "Iowan Old Style", "Palatino Linotype", Palatino, Georgia, "Liberation Serif", serif;
  --radius: 10px;
  --forest: #1b3327;
  --leaf: #2f6b45;
  --leaf-tint: #e6f0dc;
  --cream: #fbf8ef;
  --edge: #d9d3c0;
  --hi-vis: #f08a24;
}

@media screen {
  body {
    background: var(--forest) radial-gradient(90rem 50rem at 70% 0, #2d5240, transparent) no-repeat;
  }
}
