.stars { display: flex; justify-content: center; font-size: 0.62rem; line-height: 0; color: #2a4a63 }
.stars :global(svg) { width: 1em; height: 1em; fill: currentColor }
.earned { color: var(--gold) }

/* A high-contrast theme has no gold, so a star that isn't earned is hollow. */
@media (forced-colors: active) {
  .stars span { color: CanvasText }
  .stars span:not(.earned) :global(svg) { fill: none }
}
