.daily { gap: 0.4rem; padding-inline: 0.7rem; border: 1.5px solid var(--unchosen-edge); background: none; color: var(--soft-text); white-space: nowrap }
.daily:hover { border-color: var(--frost) }
.daily.current { border-color: var(--ice); background: var(--ice); color: var(--night) }

.chooser { width: min(22rem, 100vw - 1.5rem); padding: 1rem 1.25rem 0.75rem }
.heading { display: flex; align-items: center; gap: 0.5rem }
h2 { margin: 0 auto 0 0; font: 500 1.5rem var(--font-heading) }
p { margin: 0 }
.streak { color: var(--gold); font-weight: 700; white-space: nowrap }
.today { width: 100%; height: 3rem; margin: 0.75rem 0; font-size: 1.1rem }

form { display: flex; flex-direction: row; align-items: end; gap: 0.5rem; margin: 0 }
label { flex: 1; min-width: 0; margin: 0 }
input { background: var(--field) }
form button { align-self: end; margin: 0; border-color: var(--raised-edge); background: var(--raised) }
#daily-refusal { min-height: 1.5em; margin-top: 0.4rem }
