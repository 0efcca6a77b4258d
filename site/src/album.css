.the-seven, .offers {
  display: grid;
  grid-template-columns: repeat(auto-fill, minmax(9.5rem, 1fr));
  gap: 0.6rem;
}

.tile {
  --cameo: 1.35rem;
  display: grid;
  justify-content: center;
  justify-items: center;
  gap: 0.35rem;
  padding: 0.6rem 0.2rem;
  border: 2px solid var(--ink);
  border-radius: var(--radius);
  background: white;
  cursor: pointer;
}

.tile:hover, .tile[aria-current="true"] { background: #fbe6ae }
.tile span { display: flex; gap: 1px }

.offer { display: grid; gap: 0.2rem }
.offer p { margin: 0; font-size: 0.9rem; text-align: center }

/* The padding leaves room for a focus ring. */
.half-played {
  flex: none;
  max-height: 15rem;
  margin: -5px;
  padding: 5px;
  overflow-y: auto;
  list-style: none;
  scroll-padding: 5px;
}

.half-played li { margin: 0; padding-bottom: 6px }

.half-played button {
  justify-content: start;
  width: 100%;
  border: 1px solid var(--ink);
  background: white;
}

.half-played button:hover, .half-played [aria-current="true"] { background: #fbe6ae }

dl {
  display: grid;
  grid-template-columns: repeat(auto-fill, minmax(min(16rem, 100%), 1fr));
  gap: 0.6rem 1.5rem;
  margin: 0;
}

dt { display: flex; align-items: center; gap: 0.5rem; color: inherit; font-weight: bold }
dd { margin: 0; font-size: 0.9rem; line-height: 1.3 }
.unseen { color: #766a66 }
.unseen dt { font-style: italic; font-weight: normal }
