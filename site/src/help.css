p, dd { margin: 0; line-height: 1.4 }

.moves {
  display: grid;
  grid-template-columns: auto 1fr;
  align-items: start;
  gap: 0.4rem 1rem;
  margin: 0;
}

dt { display: flex; align-items: center; gap: 0.4rem; color: inherit; font-weight: bold }

.keys {
  display: grid;
  grid-template-columns: repeat(auto-fill, minmax(min(12rem, 100%), 1fr));
  gap: 0 2rem;
  font-size: 0.9rem;
}
