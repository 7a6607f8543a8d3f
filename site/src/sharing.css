/* It has a row of its own, under the card's buttons. */
.outcome { flex-basis: 100%; min-width: 0; font-size: 0.85rem; line-height: 1.25 }
p { margin: 0 }
pre { margin: 0.15rem 0 0; padding: 0.2rem 0.4rem; border: 0; background: var(--field); font: inherit; white-space: pre-wrap; overflow-wrap: anywhere; user-select: all }
