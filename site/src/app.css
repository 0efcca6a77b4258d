/* The width follows the window's height, so that the house and the cards fit on one screen. */
.page {
  max-width: clamp(70rem, 200dvh - 20rem, 104rem);
  margin: auto;
  padding: 0.6rem 1.25rem 1.5rem;
  color: var(--ink);
}

header {
  display: flex;
  flex-wrap: wrap;
  align-items: center;
  justify-content: space-between;
  gap: 0.2rem 1rem;
}

h1 { margin: 0; color: var(--paper); font-size: clamp(1.5rem, 3vw, 2rem) }
h1 em { color: var(--gold) }
nav { display: flex; flex-wrap: wrap }

.tool { border: 0; background: none; box-shadow: none; color: var(--paper) }
.tool:hover:enabled { background: #ffffff1f }
.tool:focus-visible { outline-color: var(--gold) }

main {
  display: grid;
  grid-template-columns: minmax(0, 1fr) 21.5rem;
  align-items: start;
  gap: 1rem;
  margin-top: 0.4rem;
}

.play, aside { display: flex; flex-direction: column; gap: 0.6rem }

.intro { margin: 0; color: var(--faded-paper); line-height: 1.35 }
.intro strong { color: var(--gold) }
.best { display: inline-flex; margin-right: 0.4em; vertical-align: top }

#below-cards { display: none }

/* A laptop has width to spare and no height, so the timetable goes beside the house. A larger font
   uses that width up. */
@media (width >= 75rem) and (height < 820px) {
  .page { max-width: max(79.5rem, 200dvh - 2rem) }
  .play { display: grid; grid-template-columns: 8.8rem minmax(0, 1fr); align-items: start }
  .play > :global(*) { grid-column: 2 }
  .play > .intro { grid-column: 1 / -1 }
  .play > :global(ol) { grid-area: 2 / 1 / 4 }
}

@media (width < 1060px) {
  main { grid-template-columns: minmax(0, 1fr) }
}

/* A phone, upright or on its side. */
@media (width < 620px), (width < 1060px) and (height < 560px) {
  .page { padding-inline: 0.5rem }

  /* The header has no box of its own, so the toolbar can stick all the way down the page. */
  header { display: contents }

  nav { margin-inline: -0.5rem; padding: 0.3rem 0.5rem }
  .tool { flex: auto; flex-direction: column; gap: 0; padding: 0; font-size: 0.85rem }
  main { margin-top: 0 }
  .intro { font-size: 0.9rem }
  .controls { padding: 0.6rem }
}

/* The toolbar and the cards stay in view only where that leaves room for the guests. These sizes
   are in rem, since a larger font needs more. */
@media (20rem <= width < 620px) and (height >= 34rem),
  (35rem <= width < 1060px) and (22.5rem <= height < 560px) {
  /* --cards takes in the gap above the sheet. A refusal can add a line to the prompt. */
  .page {
    --toolbar: 3rem;
    --cards: 10.25rem;
    --extra-line: 1.25rem;
    --room-for-guests: calc(100svh - var(--toolbar) - var(--cards) - var(--extra-line));
  }

  @media (width >= 620px) {
    .page { --cards: 8.25rem }
  }

  nav {
    position: sticky;
    top: 0;
    z-index: 3;
    flex-wrap: nowrap;
    height: var(--toolbar);
    background: var(--night);
  }

  main :global(:is(button, [tabindex])) { scroll-margin-top: var(--toolbar) }
  .controls { position: sticky; bottom: 0; z-index: 2 }

  /* Scrolling to this shows the cards, and enough above them to take in every guest. */
  #below-cards {
    display: block;
    margin-top: -0.6rem;
    scroll-margin-top: min(100dvh - 1px, 100vw + 16rem + var(--toolbar));
  }
}
