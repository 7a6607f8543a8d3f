.options { grid-area: options; display: flex; justify-content: end; gap: 0.25rem }
.options button[aria-pressed] { background: none }

/* The look would color a pressed button to suit a background that this one doesn't have. */
@media (forced-colors: active) {
  .options button[aria-pressed] { forced-color-adjust: auto; border-color: ButtonText; color: ButtonText }
}
