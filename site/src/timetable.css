.timetable {
  --cameo: 1.25rem;
  display: grid;
  grid-template-columns: repeat(auto-fit, minmax(8.4rem, 1fr));
  gap: 0.3rem;
  margin: 0;
  padding: 0;
  list-style: none;
}

li {
  margin: 0;
  padding: 0.1rem 0.25rem 0.25rem;
  border-radius: 0.5rem;
  background: #303a5e;
  color: var(--paper);
}

li[aria-current] { background: var(--gold); color: var(--ink); font-weight: bold }
.past { opacity: 0.5 }
.course { display: block; font-size: 0.85rem; text-align: center }

.plan { display: flex; gap: 2px; overflow: hidden; border-radius: 0.3rem }

.plan div {
  display: flex;
  flex: 1;
  flex-wrap: wrap;
  place-content: center;
  gap: 1px;
  min-height: 2.75rem;
}

/* A crowded room is at least two faces wide, so that it's no taller than the others. */
.plan .crowded { min-width: calc(2 * var(--cameo) + 4px) }

.plan .kitchen { background: #cfe0cb }
.plan .parlor { flex: 2.2; background: #f7e7c8 }
.plan .porch { background: #8f9ac4 }
