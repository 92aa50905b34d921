.scene { display: block; width: 100%; }

.gaze rect {
  fill: var(--twin);
  fill-opacity: 0.24;
  stroke: var(--twin);
  stroke-opacity: 0.45;
  animation: appear 0.15s;
}

@keyframes appear { from { opacity: 0; } }
