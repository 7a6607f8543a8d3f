@import "stet/look";
@import "./layout.css";

/* The build reads this color, so it has to be written out. The breath bar begins with it too. */
@palette { color: #3fb6d8 }

:root {
  /* Backgrounds and edges */
  --night: #081c2b;
  --field: #0f2c42;
  --raised: #143650;
  --raised-edge: #1d4561;
  --divider: #1d3d55;
  --unchosen-edge: #47708d;

  /* Text and highlights */
  --soft-text: #b9d0df;
  --soft-coral: #ffa48f;
  --gold: #ffc43d;
  --coral: #ff7a5c;

  /* These match the canvas, whose own colors are in src/picture/. */
  --ice: #e9f4f8;
  --ice-edge: #7cc4d9;
  --frost: #cdeaf4;
  --sea: #14607f;

  --font-heading: "Iowan Old Style", "Palatino Linotype", Palatino, Georgia, serif;
}

body { background: var(--night) }
dialog { border-color: var(--divider); background: var(--night) }
.ghost:hover:enabled { background: var(--raised) }

.tone-good { color: #7ff0c0 }
.tone-bad { color: var(--soft-coral) }
.over-spot { cursor: pointer }
