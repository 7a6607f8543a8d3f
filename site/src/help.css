.help { width: min(52rem, 100vw - 1.5rem); max-width: none; }
h2 { margin: 0; font: 500 1.7rem var(--font-heading); outline: none }
h3 { margin: 0.7rem 0 0.2rem; font-size: 1.05rem }
p { margin: 0; color: var(--soft-text) }
button { display: flex; margin: 1rem 0 0 auto }

ol { display: grid; grid-template-columns: repeat(auto-fit, minmax(13rem, 1fr)); gap: 1.4rem; margin: 1.1rem 0; padding: 0; list-style: none }
li { margin: 0 }

svg { display: block; width: 100%; max-height: min(11rem, 18dvh + 2vw); border-radius: 0.6rem; background: var(--ice); stroke-linejoin: round }
text { fill: #123047; font: 700 11px system-ui, sans-serif; text-anchor: middle }
.spot { fill: var(--frost); stroke: #5aa9c9 }
.crack { fill: none; stroke: #f0512e; stroke-width: 2.2 }
.pool { fill: var(--sea); stroke: var(--ice-edge) }
.slab { fill: var(--ice); stroke: var(--ice-edge) }
.dot { fill: #f2a900 }
.calf { fill: #8ba3b8 }
