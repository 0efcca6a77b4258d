@import "stet/look";

@palette { color: #8a3f4d; gray: warm }

:root {
  --font-sans: "Iowan Old Style", "Palatino Linotype", Palatino, Georgia, "Liberation Serif", serif;
  --font-heading: var(--font-sans);
  --font-size: 1rem;
  --radius: 0.7rem;
  --night: #1f2740;
  --ink: #382a2e;
  --paper: #fbf3e2;
  --faded-paper: #cfcbd3;
  --gold: #f2c14e;
  --red: #b3202f;
}

:root, body, .page { background: var(--night) }

.sheet { padding: 0.8rem 1rem 1rem; border-radius: 1rem; background: var(--paper) }

.finale button:not(.primary), dialog header button {
  border: 1px solid var(--ink);
  background: white;
}

/* A focus ring is drawn over whatever sticks out of its control, such as a thought bubble. */
:focus-visible { isolation: isolate }
:focus-visible > * { z-index: -1 }

/* Each relative has a color, which their clothes, their cameo and their thoughts share. */
.of-walter { --color: #3f6a99 }
.of-june { --color: #3d8b70 }
.of-gran { --color: #85609f }
.of-felix { --color: #d8962b }
.of-vivian { --color: #c23b4b }
.of-pip { --color: #ee8fae }

@media (prefers-reduced-motion: reduce) {
  *, ::before, ::after { animation: none !important; transition: none !important }
}
