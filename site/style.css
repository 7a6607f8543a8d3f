@import "stet/look";

@palette { color: #3fb6d8 }

:root {
  /* Backgrounds and edges */
  --night: #081c2b;
  --field: #0f2c42;
  --raised: #143650;
  --raised-edge: #1d4561;
  --divider: #1d3d55;
  --unchosen-edge: #47708d;

  /* Text and highlights */
  --soft-text: #b9d0df;
  --soft-coral: #ffa48f;
  --gold: #ffc43d;
  --coral: #ff7a5c;

  /* These match the canvas, whose own colors are in src/picture/. */
  --ice: #e9f4f8;
  --ice-edge: #7cc4d9;
  --frost: #cdeaf4;
  --sea: #14607f;

  --font-heading: "Iowan Old Style", "Palatino Linotype", Palatino, Georgia, serif;
}

body { background: var(--night) }
dialog { border-color: var(--divider); background: var(--night) }
.ghost:hover:enabled { background: var(--raised) }

.game {
  display: grid;
  grid-template: auto minmax(12rem, 1fr) auto / minmax(0, 1fr);
  height: 100dvh;
  background: var(--night);
}

.game > header {
  display: grid;
  grid-template: "title legs options" / minmax(0, 1fr) auto minmax(0, 1fr);
  align-items: center;
  gap: 0.3rem 1rem;
  padding: 0.5rem 1.25rem;
}

hgroup { grid-area: title; white-space: nowrap }
h1 { margin: 0; font-size: 1.35rem; font-weight: 500; line-height: 1.2 }
hgroup p { display: flex; gap: 0.7rem; margin: 0; font-size: 0.9rem; color: #9db8ca }
hgroup b { color: var(--frost) }

main { position: relative; display: grid; grid-template: minmax(0, 1fr) auto / minmax(0, 1fr) }
.board, canvas { position: absolute; inset: 0; margin: 0; padding: 0; width: 100%; height: 100%; touch-action: manipulation }
main > .board { position: relative }

.game > footer {
  display: grid;
  grid-template:
    "status status status" auto
    "breath word tools" auto / minmax(0, 1fr) minmax(0, 25rem) minmax(min-content, 1fr);
  align-items: center;
  gap: 0.55rem 2rem;
  padding: 0.65rem 1.25rem 0.9rem;
}

#status { grid-area: status; margin: 0; font-size: 1.05rem; text-align: center }
.tone-good { color: #7ff0c0 }
.tone-bad { color: var(--soft-coral) }

/* The words have a strip of their own, under the ice. A long list scrolls, and starts at its end. */
.log { display: flex; flex-direction: column-reverse; min-height: 1.5rem; max-height: 3.3rem; margin: 0.4rem 1.25rem 0; overflow-y: auto }

.over-spot { cursor: pointer }

@media (max-width: 1000px) {
  .game > header { grid-template-columns: minmax(0, 1fr) auto auto }

  .game > footer {
    grid-template: "status status" auto "word word" auto "breath tools" auto / minmax(0, 1fr) auto;
    gap: 0.4rem 0.75rem;
  }
}

@media (max-width: 760px) {
  .game > header { grid-template: "title options" "legs legs" / minmax(0, 1fr) auto; padding: 0.4rem 0.75rem 0.25rem }
  .game > footer { padding: 0.4rem 0.75rem 0.6rem }
  h1 { font-size: 1.15rem }
  hgroup p { gap: 0.5rem; font-size: 0.78rem }

  /* The status keeps room for two lines, so that the ice doesn't jump as it changes. */
  #status { display: grid; place-items: center; min-height: 2.5em; font-size: 0.92rem; line-height: 1.25 }
  .log { display: none }
}

/* A phone on its side has no height to spare. */
@media (max-height: 480px) and (min-width: 560px) {
  .game { grid-template-rows: auto minmax(9rem, 1fr) auto }
  .game > header { grid-template: "title legs options" / minmax(0, 1fr) auto auto; padding-block: 0.1rem }
  .game > footer { grid-template: "status status status" "breath word tools" / 10rem minmax(0, 1fr) auto; gap: 0.1rem 1rem; padding-block: 0.15rem 0.3rem }
  h1 { font-size: 1rem }
  #status { min-height: 0; font-size: 0.85rem }
  .log { display: none }
}

/* A small one has no width to spare either, so only a screen reader gets the game's name. */
@media (max-height: 480px) and (560px <= width < 640px) {
  .game > header { column-gap: 0.4rem }
  .game > footer { grid-template-columns: 8rem minmax(0, 1fr) auto; column-gap: 0.5rem }
  h1 { position: absolute; clip-path: inset(50%) }
  hgroup p { flex-direction: column; gap: 0 }
  #status { min-height: 2.5em }
}
