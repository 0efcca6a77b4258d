.stage {
  container-type: inline-size;
  overflow: hidden;
  border-radius: 1rem;
  background:
    radial-gradient(circle at 30% 30%, #fff9 1px, transparent 2px) 0 0 / 131px 83px,
    radial-gradient(circle at 70% 60%, #fff6 1px, transparent 2px) 0 0 / 89px 113px,
    linear-gradient(#28325a, #4b5487 60%);
}

/* Everything is placed in the drawings' own units, of which the house is --across wide. The tallest
   thought bubble reaches up to --highest, and app.css shrinks --unit where that wouldn't fit. */
.house {
  --across: 1280;
  --highest: 340;
  --unit-at-full-width: calc(100cqw / var(--across));
  --unit: var(--unit-at-full-width);
  position: relative;
  width: calc(var(--across) * var(--unit));
  height: calc(640 * var(--unit));
  margin: auto;
}

.in-kitchen { --center: 155; --width: 310; --floor: 0 }
.in-parlor { --center: 640; --width: 660; --floor: 0 }
.in-porch { --center: 1125; --width: 310; --floor: 0 }

.factory { position: absolute; top: 0; right: 0; width: calc(310 * var(--unit)) }

.departing {
  position: absolute;
  top: calc(14 * var(--unit));
  left: 7%;
  width: calc(140 * var(--unit));
  animation: depart 4s ease-in-out 0.5s backwards, drift 3s ease-in-out infinite alternate;
}

@keyframes depart {
  from { left: 44%; translate: 0 120%; scale: 2; opacity: 0 }
  15% { opacity: 1 }
}

@keyframes drift { from { rotate: -5deg } to { rotate: 5deg } }

.room {
  position: absolute;
  left: calc((var(--center) - var(--width) / 2) * var(--unit));
  bottom: calc(var(--floor) * var(--unit));
  width: calc(var(--width) * var(--unit));
}

.room > span {
  position: relative;
  display: block;
  margin-top: calc(-12 * var(--unit));
  background: #4a3238;
  color: #ecd9bd;
  font-size: calc(17 * var(--unit));
  line-height: calc(32 * var(--unit));
  letter-spacing: 0.14em;
  text-align: center;
  text-transform: uppercase;
}

.relative {
  position: absolute;
  left: calc((var(--center) + var(--offset) - 50) * var(--unit));
  bottom: calc((var(--floor) + 31) * var(--unit));
  width: calc(100 * var(--unit));
  transition: left 0.8s ease-in-out, bottom 0.8s ease-in-out;
}

.relative button {
  display: block;
  width: 100%;
  padding: 0;
  background: none;
  cursor: pointer;
}

.name {
  display: block;
  width: fit-content;
  margin: auto;
  padding: 0 0.55em;
  border-radius: 1em;
  background: var(--paper);
  color: var(--ink);
  font-size: calc(19 * var(--unit));
  font-weight: bold;
  line-height: 1.3;
}

/* No one color stands out from all of the scenery, so the ring brings its own background. */
.relative button:focus-visible {
  outline: 2px solid black;
  outline-offset: -2px;
  box-shadow: 0 0 0 4px white, inset 0 0 0 4px white;
}

.relative button:hover { filter: brightness(1.08) }

.relative .eligible, .relative .eligible:hover {
  filter: drop-shadow(0 0 2px white) drop-shadow(0 0 7px #ffd75e);
}

.eligible .name { background: var(--gold); animation: beckon 0.6s ease-in-out infinite alternate }
.chosen .name { background: var(--ink); color: var(--gold); outline: 2px solid var(--gold) }

@keyframes beckon { to { scale: 1.14 } }

/* In a narrow house, the kitchen and the porch go below the parlor. goals.css has this width too. */
@container (width < 520px) {
  .house { --across: 660; --highest: 690; height: calc(980 * var(--unit)) }
  .in-parlor { --center: 330; --floor: 350 }
  .in-kitchen { --center: 165; --width: 330 }
  .in-porch { --center: 495; --width: 330 }
  .factory { display: none }
}
