.leaflet {
  width: 50rem;
  max-width: calc(100vw - 1rem);
  background: var(--paper);
  color: var(--ink);
}

/* One that's long enough to scroll takes the focus, and its ring lies on the dimmed page. */
.leaflet:focus-visible { outline: 3px solid black; outline-offset: 0; box-shadow: 0 0 0 7px white }

/* The page is dimmed enough for the ring's white band to stand out from all of it. */
.leaflet::backdrop { background: #00000075 }

header { display: flex; flex-wrap: wrap; align-items: center; justify-content: space-between }
h2 { margin: 0; font-size: 1.6rem }
