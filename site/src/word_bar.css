.word { grid-area: word; display: flex; align-items: center; gap: 0.4rem; margin: 0 }

.slot { flex: 1; container-type: inline-size }

/* In a narrow field the letters close up, and then shrink. The list's widest word has seven, which
   take 6.5em in a wide font. */
input {
  --room: calc(100cqi - 0.75rem);
  display: block;
  width: 100%;
  height: 3rem;
  padding-inline: 0.25rem;
  font-size: min(1.45rem, var(--room) / 7);
  font-weight: 700;
  letter-spacing: min(0.22em, (var(--room) - 6.5em) / 7);
  text-align: center;
  text-transform: uppercase;
  background: var(--field);
}

input::placeholder { font-size: min(1rem, var(--room) / 9); font-weight: 400; letter-spacing: 0; text-transform: none }

button { align-self: center }
.crack { height: 3rem; padding-inline: 1.3rem; border-color: var(--raised-edge); background: var(--raised); color: var(--soft-text); font-size: 1.05rem; font-weight: 700 }
.crack.ready { background: var(--coral); border-color: var(--coral); color: #2b0d05 }

@media (prefers-reduced-motion: no-preference) {
  .refused input { animation: shake 0.35s }
}

.refused input { border-color: var(--coral); outline-color: var(--coral) }

@keyframes shake {
  20%, 60% { translate: -6px }
  40%, 80% { translate: 6px }
}

.breath { grid-area: breath; max-width: 19rem }
.breath p { display: flex; justify-content: space-between; align-items: baseline; margin: 0 0 0.25rem; color: var(--muted-foreground) }
.breath b { font-size: 1.25rem; color: var(--foreground); font-variant-numeric: tabular-nums }
.cost { font-weight: 700; color: var(--coral) }

.bar { display: flex; height: 0.6rem; overflow: hidden; border-radius: 1rem; background: #17374e }
.bar div { transition: width 0.25s }
.kept { background: linear-gradient(90deg, #3fb6d8, #b5f0f7) }
.needed { background: repeating-linear-gradient(120deg, var(--coral) 0 5px, #a8432d 5px 9px) }
.short .needed { background: #ff4d5e }

/* A high-contrast theme would take away the backgrounds, which are all that the bar is made of. */
@media (forced-colors: active) {
  .bar { forced-color-adjust: none; border: 1px solid CanvasText; background: Canvas }
  .kept { background: CanvasText }
  .needed, .short .needed { background: repeating-linear-gradient(120deg, CanvasText 0 5px, Canvas 5px 9px) }
}
