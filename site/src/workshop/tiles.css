svg { display: block; width: 100%; height: 100%; pointer-events: none; }
.twin circle { fill: var(--twin); stroke: #fff; stroke-width: 3; }
.twin text { fill: #fff; font: 700 30px var(--font-sans); text-anchor: middle; }
.aside { scale: 0.55; }
