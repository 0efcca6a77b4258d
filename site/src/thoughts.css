.glimpse {
  --cameo: calc(36 * var(--unit));
  position: relative;
  display: flex;
  flex-wrap: wrap;
  justify-content: center;
  gap: var(--unit);
  width: fit-content;
  max-width: calc(98 * var(--unit));
  margin: 0 auto calc(16 * var(--unit));
  padding: calc(7 * var(--unit)) calc(5 * var(--unit));
  border-radius: calc(28 * var(--unit));
  background: white;
  filter: drop-shadow(0 1px 1px #382a2e88);
  animation: pop 0.5s backwards;
}

.glimpse:has(span:nth-child(5)) { --cameo: calc(28 * var(--unit)) }
.glimpse span { display: flex; animation: pop 0.5s 0.3s backwards }

/* Two small puffs lead from each bubble to its thinker. */
.glimpse::before, .glimpse::after, .first::before, .first::after {
  content: "";
  position: absolute;
  aspect-ratio: 1;
  border-radius: 50%;
  background: white;
}

.glimpse::before { top: 97%; left: 52%; width: calc(12 * var(--unit)) }
.glimpse::after { top: calc(100% + 11 * var(--unit)); left: 47%; width: calc(7 * var(--unit)) }
.first::before { top: -0.65rem; left: var(--thinker-at); width: 1.1rem }
.first::after { top: -1.2rem; left: calc(var(--thinker-at) - 0.3rem); width: 0.55rem }

.first {
  --cameo: 2rem;
  position: relative;
  margin-top: 1.4rem;
  padding: 0.7rem;
  border-radius: 2rem;
  background: white;
  filter: drop-shadow(0 1px 2px #382a2e55);
}

p, .third { display: flex; align-items: center; justify-content: center; gap: 0.3rem; margin: 0 }
b { font-size: 1.15rem }
.musing { padding: 0 0.5rem 0.3rem; font-style: italic; text-align: center }

ul {
  display: flex;
  flex-wrap: wrap;
  align-items: center;
  justify-content: center;
  gap: 0.25rem;
  margin: 0;
  padding: 0;
  list-style: none;
}

.second {
  --cameo: 1.6rem;
  margin: 0.1rem 0 0;
  padding: 0.35rem 0.5rem 0.45rem;
  border: 2px solid color-mix(in srgb, var(--color) 55%, white);
  border-radius: 1.5rem;
  background: color-mix(in srgb, var(--color) 16%, white);
}

.second ul:has(li) { margin-top: 0.2rem }

.third {
  --cameo: 1.2rem;
  gap: 0.2rem;
  padding: 0.12rem 0.45rem 0.12rem 0.15rem;
  border-radius: 1rem;
  background: white;
  font-size: 0.8rem;
}

/* These thoughts came with the last move. */
.fresh { outline: 2px solid var(--gold); outline-offset: -2px; animation: pop 0.5s backwards }
.third.fresh { animation-delay: 0.3s }

@keyframes pop { from { scale: 0 } 70% { scale: 1.1 } }
