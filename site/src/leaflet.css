.leaflet {
  width: 50rem;
  max-width: calc(100vw - 1rem);
  background: var(--paper);
  color: var(--ink);
}

header { display: flex; align-items: center; justify-content: space-between }
h2 { margin: 0; font-size: 1.6rem }
