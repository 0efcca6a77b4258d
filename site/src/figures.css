svg { display: block; width: 100%; height: auto; overflow: visible }
.arms { stroke: color-mix(in srgb, var(--color) 78%, black) }

.head.carefree { animation: hum 2.6s ease-in-out infinite alternate }
.sweat { animation: drip 2.4s ease-in infinite }

@keyframes hum { from { rotate: -4deg } to { rotate: 4deg } }
@keyframes drip { 60% { opacity: 1 } to { translate: 2px 12px; opacity: 0 } }
