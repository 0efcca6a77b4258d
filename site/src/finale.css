.finale { outline: none; animation: reveal 0.8s }

h2 {
  display: flex;
  flex-wrap: wrap;
  align-items: center;
  gap: 0 0.8rem;
  margin: 0;
  font-size: 1.5rem;
}

.epilogue { margin: 0.2rem 0 0.6rem; line-height: 1.35 }
button { max-width: 100%; white-space: normal }
small { flex: 1 1 16rem; line-height: 1.25 }

.peanuts {
  flex: none;
  width: 3.3em;
  height: 1.3em;
  fill: none;
  stroke: #a8977a;
  stroke-width: 1.3;
  stroke-linecap: round;
}

.earned { fill: #e9b65e; stroke: #8a5a22 }

@keyframes reveal { from { opacity: 0 } }
