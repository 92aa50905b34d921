.gaze rect { fill: var(--twin); shape-rendering: crispEdges; }
.gaze path { stroke: var(--twin); stroke-width: 2; stroke-linecap: round; opacity: 0.7; }

.sight-line {
  stroke: #c2182b;
  stroke-width: 6;
  stroke-dasharray: 0 12;
  stroke-linecap: round;
}

.mirror { stroke: #b93fe0; stroke-width: 2; stroke-dasharray: 8 6; }
.difference { fill: #b93fe022; stroke: #b93fe0; stroke-width: 4; }

.hint path {
  fill: #ffd23f;
  stroke: #3a2a35;
  stroke-width: 2;
  stroke-linejoin: round;
  animation: nudge 0.5s ease-in-out infinite alternate;
}

@keyframes nudge { to { translate: 6px; } }
