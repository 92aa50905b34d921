.footing { fill: #0002; stroke: var(--twin); stroke-width: 2; }
.alarm { fill: #ffd23f; stroke: #3a2a35; stroke-width: 2; stroke-linejoin: round; }
.halo { fill: #ffc93c77; animation: glow 1.2s ease-in-out infinite alternate; }
.floating { animation: hop 1.2s ease-in-out infinite alternate; }
.delighted { animation: hop 0.25s ease-out infinite alternate; }
.startled { animation: hop 0.1s ease-out 4 alternate; }

/* A twin among the coats is lifted, so that the player can still find them. */
.shopper > g { transition: translate 0.12s; }
.hiding { translate: 0 -21px; }
.footing:has(+ .hiding) { fill: var(--twin); scale: 1.5; }

@keyframes glow { to { opacity: 0.3; } }
@keyframes hop { to { transform: translateY(-5px); } }
