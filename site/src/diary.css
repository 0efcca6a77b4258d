.diary { padding: 0.3rem 0.75rem; color: var(--faded-paper); font-size: 0.92rem; line-height: 1.35 }
h2 { margin: 0; color: var(--gold); font-size: 1rem }
ol { margin: 0; padding: 0; list-style: none }
p, li { margin: 0.35rem 0 0 }
b { color: var(--paper) }
