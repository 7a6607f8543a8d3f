.options { grid-area: options; display: flex; justify-content: end; gap: 0.25rem }
.options button[aria-pressed] { background: none }
