.goals {
  position: absolute;
  top: calc(20 * var(--unit));
  left: calc(20 * var(--unit));
  display: grid;
  gap: 0.25em 0.8em;
  margin: 0;
  padding: 0.6em 0.8em;
  border-radius: 0.7em;
  background: #1f2740dd;
  color: var(--faded-paper);
  font-size: calc(21 * var(--unit));
  line-height: 1.3;
  white-space: nowrap;
}

.goals::before {
  content: attr(aria-label);
  grid-column: 1 / -1;
  color: var(--gold);
  font-weight: bold;
}

li { display: flex; align-items: center; gap: 0.4em; margin: 0 }
.met { color: #b9e68a }

/* This is the width at which house.css stacks the rooms. */
@container (width < 520px) {
  .goals { top: 0.3rem; left: 50%; translate: -50%; grid-template-columns: auto auto }
}
