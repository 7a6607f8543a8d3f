/* The page's frame, and then all that changes with the window's size, from wide to narrow to short.
   app.tests tries both sides of each size that's named here, so add any new one to its list.

   The sheets in src/ come after this one, so a rule that overrides one of theirs begins with .game.
   Unlike theirs, it matches in every view. */

.game {
  display: grid;
  grid-template: auto minmax(12rem, 1fr) auto / minmax(0, 1fr);
  height: 100dvh;
  background: var(--night);
}

.game > header {
  display: grid;
  grid-template: "title legs options" / minmax(0, 1fr) auto minmax(0, 1fr);
  align-items: center;
  gap: 0.3rem 1rem;
  padding: 0.5rem 1.25rem;
}

hgroup { grid-area: title; white-space: nowrap }
h1 { margin: 0; font-size: 1.35rem; font-weight: 500; line-height: 1.2 }
hgroup p { display: flex; gap: 0.7rem; margin: 0; font-size: 0.9rem; color: #9db8ca }
hgroup b { color: var(--frost) }

main { position: relative; display: grid; grid-template: minmax(0, 1fr) auto / minmax(0, 1fr) }
.board, canvas { position: absolute; inset: 0; margin: 0; padding: 0; width: 100%; height: 100%; touch-action: manipulation }
main > .board { position: relative }

.game > footer {
  display: grid;
  grid-template:
    "status status status" auto
    "breath word tools" auto / minmax(0, 1fr) minmax(0, 25rem) minmax(min-content, 1fr);
  align-items: center;
  gap: 0.55rem 2rem;
  padding: 0.65rem 1.25rem 0.9rem;
}

#status { grid-area: status; margin: 0; font-size: 1.05rem; text-align: center }

/* The words have a strip of their own, under the ice. A long list scrolls, and starts at its end. */
.log { display: flex; flex-direction: column-reverse; min-height: 1.5rem; max-height: 3.3rem; margin: 0.4rem 1.25rem 0; overflow-y: auto }

/* The header has no room for Daily ice's icon beside its label. */
@media (max-width: 1150px), (max-height: 480px) {
  .game .daily { flex-direction: column; gap: 0.1rem; height: auto; padding: 0.2rem 0.3rem; font-size: 0.72rem; line-height: 1.1 }
}

/* The bar, the field and the tools don't fit in one row, and the legs can't be centered. */
@media (max-width: 1000px) {
  .game > header { grid-template-columns: minmax(0, 1fr) auto auto }

  .game > footer {
    grid-template: "status status" auto "word word" auto "breath tools" auto / minmax(0, 1fr) auto;
    gap: 0.4rem 0.75rem;
  }
}

/* The beads close up, to leave room for the daily ice. Under 900 pixels that's needed wherever they
   share a row with the title, and on an upright phone even in a row of their own. */
@media (max-width: 430px), (560px <= width < 900px) and (max-height: 480px), (760px < width < 900px) {
  .game nav { --stop: 2.05rem; --gap: 0.05rem }
  .game nav .stars { font-size: 0.52rem }
}

/* All but the smallest upright phones have room for a gap between them. */
@media (360px <= width <= 430px) {
  .game nav { --gap: 0.4rem }
}

/* The legs don't fit beside the title, so they get a row, and the list of words gives up its own. */
@media (max-width: 760px) {
  .game > header { grid-template: "title options" "legs legs" / minmax(0, 1fr) auto; padding: 0.4rem 0.75rem 0.25rem }
  .game > footer { padding: 0.4rem 0.75rem 0.6rem }
  h1 { font-size: 1.15rem }
  hgroup p { gap: 0.5rem; font-size: 0.78rem }

  /* The status keeps room for two lines, so that the ice doesn't jump as it changes. */
  #status { display: grid; place-items: center; min-height: 2.5em; font-size: 0.92rem; line-height: 1.25 }
  .log { display: none }
}

/* On a phone, either way up, each tool's icon goes over its label, to leave room for the bar. */
@media (max-width: 760px), (max-height: 480px) {
  .game .tools { gap: 0 }
  .game .tools button { flex-direction: column; gap: 0.1rem; height: auto; padding: 0.25rem 0.55rem; font-size: 0.75rem }
}

/* At the side, the card would cover more than half of the width, so it lies along the bottom. */
@media (max-width: 700px) {
  .game .arrival { inset: auto 0.75rem 0.5rem; translate: none; width: auto; padding: 1rem 1rem 0 }
}

/* The three buttons on a numbered ice's card shrink, to stay in one row. */
@media (max-width: 400px) {
  .game .of-three { column-gap: 0.2rem }
  .game .of-three button { padding-inline: 0.45rem; font-size: 0.8rem }
}

/* A phone on its side has no height to spare, so the field is lower. */
@media (max-height: 480px) {
  .game .word :is(input, .crack) { height: 2.4rem }
}

/* If it's wide enough for them, the header and the controls each go back to one row. */
@media (max-height: 480px) and (min-width: 560px) {
  .game { grid-template-rows: auto minmax(9rem, 1fr) auto }
  .game > header { grid-template: "title legs options" / minmax(0, 1fr) auto auto; padding-block: 0.1rem }
  .game > footer { grid-template: "status status status" "breath word tools" / 10rem minmax(0, 1fr) auto; gap: 0.1rem 1rem; padding-block: 0.15rem 0.3rem }
  h1 { font-size: 1rem }
  #status { min-height: 0; font-size: 0.85rem }
  .log { display: none }
}

/* A small one has no width to spare either. Only a screen reader gets the game's name, and the
   controls and the card shrink. */
@media (max-height: 480px) and (560px <= width < 640px) {
  .game > header { column-gap: 0.4rem }
  .game > footer { grid-template-columns: 8rem minmax(0, 1fr) auto; column-gap: 0.5rem }
  h1 { position: absolute; clip-path: inset(50%) }
  hgroup p { flex-direction: column; gap: 0 }
  #status { min-height: 2.5em }

  .game .word { gap: 0.2rem }
  .game .word .crack { padding-inline: 0.7rem; font-size: 0.95rem }
  .game .breath p { font-size: 0.78rem }
  .game .breath b { font-size: 1rem }

  .game .arrival { gap: 0.2rem; padding-top: 0.6rem }
  .game .arrival .stars { font-size: 1.5rem }
  .game .arrival :is(h2, .score) { font-size: 1.05rem }
  .game .choices { padding-bottom: 0.5rem }
}
