/* A phone's layout, in app.css, changes some of these sizes and adds them up. */
.prompt {
  min-height: 2.8em;
  margin: 0 0 0.9rem;
  line-height: 1.4;
  scroll-margin-block: 0.5rem;
}

.refusal { color: var(--red) }

/* The gap between rows leaves room for a count. */
.hand { display: flex; flex-wrap: wrap; gap: 1rem 0.6rem }

.move {
  position: relative;
  display: grid;
  flex: 1;
  justify-content: center;
  justify-items: center;
  gap: 0;
  padding: 0.6rem 0.3rem 0.5rem;
  border: 2px solid var(--ink);
  border-radius: var(--radius);
  background: white;
  box-shadow: 0 3px 0 var(--ink);
  cursor: pointer;
  transition: translate 0.15s, background 0.15s;
}

.move b { display: flex; align-items: center; gap: 0.4rem; font-size: 1.15rem }
.move:hover:enabled { translate: 0 -2px }
.move[aria-pressed="true"] { background: var(--gold) }
.move:disabled { opacity: 0.45; box-shadow: none; cursor: default }
.move small { color: inherit }

/* The ring is inside the card, clear of its dark edge, its count and its neighbors. */
.move:focus-visible { outline-offset: -6px }
.move:focus-visible .left { translate: 0 -0.4rem }

.left {
  position: absolute;
  top: -0.7rem;
  right: 0.4rem;
  padding: 0 0.5em;
  border-radius: 1em;
  background: var(--ink);
  color: var(--paper);
  font-size: 0.8rem;
}
