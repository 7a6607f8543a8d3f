nav { --stop: 2.5rem; --gap: 0.5rem; grid-area: legs; justify-self: center; display: flex; align-items: center; gap: calc(var(--gap) + 0.25rem) }
nav :global([role="tablist"]) { gap: var(--gap); margin: 0; padding: 0; overflow: visible; border: 0; box-shadow: none }

nav :global([role="tab"]) {
  position: relative;
  width: var(--stop);
  height: auto;
  margin: 0;
  padding: 0.1rem 0;
  border: 0;
  border-radius: 0.5rem;
  background: none;
  box-shadow: none;
}

.stop { display: grid; justify-items: center; gap: 0.15rem; width: 100% }

/* A dotted line joins each bead to the one before it. */
nav :global([role="tab"] + [role="tab"])::before {
  content: "";
  position: absolute;
  top: 0.95rem;
  right: calc(50% + 1rem);
  width: calc(var(--stop) + var(--gap) - 2rem);
  border-top: 2px dotted var(--unchosen-edge);
}

.bead {
  display: grid;
  place-items: center;
  width: 1.8rem;
  height: 1.8rem;
  border: 1.5px solid var(--unchosen-edge);
  border-radius: 50%;
  color: var(--soft-text);
  font-size: 0.9rem;
  font-weight: 700;
}

.stop:hover .bead { border-color: var(--frost) }
.crossed .bead { border-color: var(--sea); background: var(--sea); color: white }
.current .bead { border-color: var(--ice); background: var(--ice); color: var(--night) }
