nav { --stop: 2.5rem; --gap: 0.5rem; grid-area: legs; justify-self: center; display: flex; align-items: center; gap: calc(var(--gap) + 0.25rem) }
nav :global([role="tablist"]) { gap: var(--gap); margin: 0; padding: 0; overflow: visible; border: 0; box-shadow: none }

nav :global([role="tab"]) {
  position: relative;
  width: var(--stop);
  height: auto;
  margin: 0;
  padding: 0.1rem 0;
  border: 0;
  border-radius: 0.5rem;
  background: none;
  box-shadow: none;
}

.stop { display: grid; justify-items: center; gap: 0.15rem; width: 100% }

/* A dotted line joins each bead to the one before it. */
nav :global([role="tab"] + [role="tab"])::before {
  content: "";
  position: absolute;
  top: 0.95rem;
  right: calc(50% + 1rem);
  width: calc(var(--stop) + var(--gap) - 2rem);
  border-top: 2px dotted #47708d;
}

.bead {
  display: grid;
  place-items: center;
  width: 1.8rem;
  height: 1.8rem;
  border: 1.5px solid #47708d;
  border-radius: 50%;
  color: #b9d0df;
  font-size: 0.9rem;
  font-weight: 700;
}

.stop:hover .bead { border-color: #cdeaf4 }
.crossed .bead { border-color: #14607f; background: #14607f; color: white }
.current .bead { border-color: #e9f4f8; background: #e9f4f8; color: var(--night) }

.stars { display: flex; justify-content: center; font-size: 0.62rem; line-height: 0; color: #2a4a63 }
.stars :global(svg) { width: 1em; height: 1em; fill: currentColor }
.earned { color: var(--gold) }

.arrival {
  position: absolute;
  top: 50%;
  left: max(1.25rem, 50% - 37rem);
  translate: 0 -50%;
  display: grid;
  justify-items: center;
  gap: 0.6rem;
  width: 23rem;
  max-height: calc(100% - 1rem);
  overflow-y: auto;
  padding: 1.5rem 1.5rem 0;
  border-radius: 1rem;
  background: var(--night);
  box-shadow: 0 1rem 3rem rgb(0 10 20 / 0.5);
  text-align: center;
}

.arrival .stars { gap: 0.4rem; font-size: 2.1rem }
.arrival :global(.moves) { justify-content: center }
h2 { margin: 0; font-size: 1.55rem; font-weight: 500; text-wrap: balance }
p { margin: 0 }
.score { font-size: 1.15rem; font-weight: 700 }
.goal { color: #b9d0df }
.total { color: var(--gold) }
.lore { padding-top: 0.7rem; border-top: 1px solid #1d3d55; font: italic 1.02rem / 1.4 var(--font-heading); color: #cdeaf4 }

/* The buttons stay in view, so giving one the focus doesn't scroll the stars out of a short card. */
.choices {
  position: sticky;
  bottom: 0;
  justify-self: stretch;
  display: flex;
  flex-wrap: wrap;
  justify-content: center;
  gap: 0.4rem;
  padding-block: 0.4rem 1rem;
  background: var(--night);
}

@media (prefers-reduced-motion: no-preference) {
  .arrival { animation: surface 0.5s ease-out }
}

@keyframes surface {
  from { opacity: 0; scale: 0.94 }
}

/* The beads close up, to leave room for the daily ice. */
@media (max-width: 430px), (560px <= width < 900px) and (max-height: 480px), (760px < width < 900px) {
  nav { --stop: 2.05rem; --gap: 0.05rem }
  nav .stars { font-size: 0.52rem }
}

@media (360px <= width <= 430px) {
  nav { --gap: 0.4rem }
}

@media (max-width: 700px) {
  .arrival { inset: auto 0.75rem 0.5rem; translate: none; width: auto; padding: 1rem 1rem 0 }
}

@media (max-width: 400px) {
  .of-three { column-gap: 0.2rem }
  .of-three :global(button) { padding-inline: 0.45rem; font-size: 0.8rem }
}

@media (max-height: 480px) and (560px <= width < 640px) {
  .arrival { gap: 0.2rem; padding-top: 0.6rem }
  .arrival .stars { font-size: 1.5rem }
  h2, .score { font-size: 1.05rem }
  .choices { padding-bottom: 0.5rem }
}

/* A high-contrast theme has no gold, so a star that isn't earned is hollow. */
@media (forced-colors: active) {
  .stars span { color: CanvasText }
  .stars span:not(.earned) :global(svg) { fill: none }
}
