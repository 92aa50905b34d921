.figure {
  stroke: #3a2a35;
  stroke-width: 1.5;
  stroke-linejoin: round;
  stroke-linecap: round;
}

.coat { fill: var(--twin); }
.collar { fill: #fff3d6; }
.leg { fill: #4a3b4d; }
.skin { fill: #f3c39b; }
.hair { fill: #9a4f26; }
.mouth { fill: #8c2f39; }
