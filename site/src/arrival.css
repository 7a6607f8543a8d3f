.arrival {
  position: absolute;
  top: 50%;
  left: max(1.25rem, 50% - 37rem);
  translate: 0 -50%;
  display: grid;
  justify-items: center;
  gap: 0.6rem;
  width: 23rem;
  max-height: calc(100% - 1rem);
  overflow-y: auto;
  padding: 1.5rem 1.5rem 0;
  border-radius: 1rem;
  background: var(--night);
  box-shadow: 0 1rem 3rem rgb(0 10 20 / 0.5);
  text-align: center;
}

.arrival :global(.stars) { gap: 0.4rem; font-size: 2.1rem }
.arrival :global(.moves) { justify-content: center }
h2 { margin: 0; font-size: 1.55rem; font-weight: 500; text-wrap: balance }
p { margin: 0 }
.score { font-size: 1.15rem; font-weight: 700 }
.goal { color: var(--soft-text) }
.total { color: var(--gold) }
.lore { padding-top: 0.7rem; border-top: 1px solid var(--divider); font: italic 1.02rem / 1.4 var(--font-heading); color: var(--frost) }

/* The buttons stay in view, so giving one the focus doesn't scroll the stars out of a short card. */
.choices {
  position: sticky;
  bottom: 0;
  justify-self: stretch;
  display: flex;
  flex-wrap: wrap;
  justify-content: center;
  gap: 0.4rem;
  padding-block: 0.4rem 1rem;
  background: var(--night);
}

@media (prefers-reduced-motion: no-preference) {
  .arrival { animation: surface 0.5s ease-out }
}

@keyframes surface {
  from { opacity: 0; scale: 0.94 }
}
