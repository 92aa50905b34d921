.belt {
  fill: none;
  stroke: #ffd76a;
  stroke-width: 4;
  stroke-linecap: round;
  stroke-linejoin: round;
  animation: belt 0.9s linear infinite;
}

.glint { animation: glint 1.6s ease-in-out infinite alternate; }

@keyframes belt { to { transform: translateX(var(--stride)); } }
@keyframes glint { to { opacity: 0.2; } }
