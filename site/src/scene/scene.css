.scene { display: block; width: 100%; }

.gaze rect { fill: var(--twin); shape-rendering: crispEdges; animation: appear 0.15s; }

.sight-line {
  stroke: #c2182b;
  stroke-width: 6;
  stroke-dasharray: 0 12;
  stroke-linecap: round;
  animation: appear 0.3s;
}

@keyframes appear { from { opacity: 0; } }
