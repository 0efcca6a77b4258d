.speech, .reaction {
  position: absolute;
  z-index: 1;
  background: var(--ink);
  color: var(--paper);
  pointer-events: none;
  animation: appear 0.3s ease-out;
}

/* A balloon leans toward the middle of its room, so that it stays in the picture. */
.speech {
  --lean: calc(var(--offset) / var(--width) * 80%);
  bottom: calc(100% + 14 * var(--unit));
  left: 50%;
  translate: calc(-50% - var(--lean));
  width: max-content;
  max-width: calc(215 * var(--unit));
  margin: 0;
  padding: 0.35em 0.7em;
  border-radius: 0.6em;
  font-size: calc(21 * var(--unit));
  font-style: italic;
  line-height: 1.15;
  text-align: center;
}

.speech::after {
  content: "";
  position: absolute;
  top: calc(100% - 1px);
  left: calc(50% + var(--lean) - 0.4em);
  width: 0.8em;
  height: 0.6em;
  background: inherit;
  clip-path: polygon(0 0, 100% 0, 50% 100%);
}

/* An announcement stays on the screen, so it clears the thoughts of taller neighbors. */
.aloud {
  bottom: max(100% + 14 * var(--unit), 305 * var(--unit));
  background: var(--red);
  font-style: normal;
  font-weight: bold;
}

.reaction {
  right: calc(-6 * var(--unit));
  bottom: calc(72 * var(--unit));
  display: grid;
  place-items: center;
  width: 1.5em;
  height: 1.5em;
  border-radius: 50%;
  outline: 2px solid white;
  font-size: calc(24 * var(--unit));
  font-weight: bold;
  line-height: 1;
}

.startled { background: var(--red) }

@keyframes appear { from { scale: 0.6; opacity: 0 } }
