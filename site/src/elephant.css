.elephant { transition: scale 1.1s cubic-bezier(0.3, 1.5, 0.5, 1) 0.3s }
.breathing { animation: breathe 3s ease-in-out infinite alternate }
.ear { animation: flap 3.7s ease-in-out infinite alternate }
.trunk { transform-origin: 0 -290px; animation: flap 2.9s ease-in-out infinite alternate }
.pupils { animation: look-around 8s ease-in-out infinite }
.mark { flex: none; width: var(--cameo, 1.6rem); height: var(--cameo, 1.6rem) }

@keyframes breathe { to { scale: 1.015 0.99 } }
@keyframes flap { from { rotate: -3deg } to { rotate: 3deg } }

@keyframes look-around {
  0%, 20%, 80%, 100% { translate: 0 }
  25%, 45% { translate: -8px 3px }
  50%, 75% { translate: 8px 3px }
}
