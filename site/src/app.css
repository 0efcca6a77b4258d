/* The width follows the window's height, so that the house and the cards fit on one screen. */
.page {
  max-width: clamp(70rem, 200dvh - 20rem, 104rem);
  margin: auto;
  padding: 0.6rem 1.25rem 1.5rem;
  color: var(--ink);
}

header {
  display: flex;
  flex-wrap: wrap;
  align-items: center;
  justify-content: space-between;
  gap: 0.2rem 1rem;
}

h1 { margin: 0; color: var(--paper); font-size: clamp(1.5rem, 3vw, 2rem) }
h1 em { color: var(--gold) }
nav { display: flex; flex-wrap: wrap }

.tool { border: 0; background: none; box-shadow: none; color: var(--paper) }
.tool:hover:enabled { background: #ffffff1f }
.tool:focus-visible { outline-color: var(--gold) }

main {
  display: grid;
  grid-template-columns: minmax(0, 1fr) 21.5rem;
  align-items: start;
  gap: 1rem;
  margin-top: 0.4rem;
}

.play, aside { display: flex; flex-direction: column; gap: 0.6rem }

.intro { margin: 0; color: var(--faded-paper); line-height: 1.35 }
.intro strong { color: var(--gold) }
.best { display: inline-flex; margin-right: 0.4em; vertical-align: top }

#below-cards { display: none }

/* The layouts. Every media query on the screen's size is below, with its rules for the cards and
   the house too.

     Wide      The rules above. The panel is beside the house, and the timetable below the cards.
     Laptop    Wide and short. The timetable is beside the house.
     Narrow    The panel goes below everything else.
     Phone     Narrow, with smaller tools and cards. It's upright or on its side.
       Pinned  A phone with room to spare keeps the toolbar and the cards in view.

   The house has two layouts of its own, which go by its width and not the screen's. Under 520px,
   house.css puts the kitchen and the porch below the parlor, and goals.css moves the goals to suit.

   What has to change together:
     - --toolbar, with the height of a phone's .tool.
     - --cards and --extra-line, with a phone's .controls, .prompt and .move, and so with cards.css.
     - --highest in house.css, with the tallest thought bubble and the parlor's --floor.
     - The sizes at which a layout begins, with README.md and fitting.tests.
   test/phones.mjs checks that the first three still leave every guest in view. */

/* Laptop. It has width to spare and no height. A larger font uses that width up. */
@media (width >= 75rem) and (height < 820px) {
  .page { max-width: max(79.5rem, 200dvh - 2rem) }
  .play { display: grid; grid-template-columns: 8.8rem minmax(0, 1fr); align-items: start }
  .play > :global(*) { grid-column: 2 }
  .play > .intro { grid-column: 1 / -1 }
  .play > :global(ol) { grid-area: 2 / 1 / 4 }
}

/* Narrow. */
@media (width < 1060px) {
  main { grid-template-columns: minmax(0, 1fr) }
}

/* Phone, upright or on its side. */
@media (width < 620px), (width < 1060px) and (height < 560px) {
  .page { padding-inline: 0.5rem }

  /* The header has no box of its own, so the toolbar can stick all the way down the page. */
  header { display: contents }

  nav { margin-inline: -0.5rem; padding: 0.3rem 0.5rem }
  .tool { flex: auto; flex-direction: column; gap: 0; padding: 0; font-size: 0.85rem }
  main { margin-top: 0 }
  .intro { font-size: 0.9rem }
  .controls { padding: 0.6rem }
  .controls :global(.prompt) { font-size: 0.9rem }
  .controls :global(.hand) { column-gap: 0.3rem }
  .controls :global(.move b) { font-size: 1rem }
  .controls :global(.move small) { display: none }

  /* --cards is the height that the cards' sheet takes from the house. In rem, that's the sum of:

                                          On its side   Upright
       The gap above it, in .play             0.6         0.6
       Its padding, above and below           1.2         1.2
       The prompt's two or three lines        2.52        3.78
       The prompt's margin                    0.9         0.9
       A card, as measured                    2.78        3.54
       A little to spare                      0.25        0.23 */
  .page { --cards: 8.25rem }

  /* Upright, the prompt has a third line, and a card has its icon above its word. */
  @media (width < 620px) {
    .page { --cards: 10.25rem }
    .controls :global(.prompt) { min-height: 4.2em }
    .controls :global(.move b) { flex-direction: column; gap: 0; font-size: 0.85rem }
  }

  /* Pinned. These are the smallest phones, upright and on their sides, that leave room for the
     guests between the toolbar and the cards. They're in rem, since a larger font needs more. */
  @media (width >= 20rem) and (height >= 34rem), (width >= 35rem) and (22.5rem <= height < 560px) {
    /* A refusal can add an extra line to the prompt. */
    .page {
      --toolbar: 3rem;
      --extra-line: 1.25rem;
      --room-for-guests: calc(100svh - var(--toolbar) - var(--cards) - var(--extra-line));
    }

    nav {
      position: sticky;
      top: 0;
      z-index: 3;
      flex-wrap: nowrap;
      height: var(--toolbar);
      background: var(--night);
    }

    .controls { position: sticky; bottom: 0; z-index: 2 }

    /* The house shrinks, if it has to, until its tallest bubble fits. */
    .play :global(.house) {
      --unit: min(var(--unit-at-full-width), var(--room-for-guests) / var(--highest));
    }

    /* Whatever is scrolled to, or takes the focus, stops clear of the toolbar and the cards. */
    main :global(:is(button, [tabindex])) { scroll-margin-top: var(--toolbar) }
    .play :global(.relative button) { scroll-margin-bottom: var(--cards) }
    .controls :global(.prompt) { scroll-margin-top: calc(var(--toolbar) + 0.5rem) }

    /* Picking a card scrolls to this, which has no height and takes back the gap above it. Its
       scroll margin is the stretch of page above it that comes into view too.

       That stretch has to take in the cards, every guest and the toolbar. The guests stand at most
       about as tall as the screen is wide, which is the 100vw. The 16rem covers --cards and
       --extra-line, with some to spare. It also has to fit on the screen, so it stops a pixel short of
       the screen's height. */
    #below-cards {
      display: block;
      margin-top: -0.6rem;
      scroll-margin-top: min(100dvh - 1px, 100vw + 16rem + var(--toolbar));
    }
  }
}
