.overhead { display: block; width: 100%; stroke-linejoin: round; stroke-linecap: round; }
text { font: 700 17px var(--font-sans); text-anchor: middle; }

.square { fill: #0c2a45; stroke: #193d5e; }
.low { fill: #14395a; stroke: #5b8bb0; stroke-width: 2; }
.tall { fill: #3b6587; stroke: #8fb8d6; stroke-width: 1.5; }
.shine { fill: #144c60; stroke: #2f7f8e; }
.arrows { fill: none; stroke: #5b8bb0; stroke-width: 2.5; }
.seen { fill: var(--twin); opacity: 0.2; }

/* The trails are moved a little apart, so that both show where they run together. */
.trail { fill: none; stroke: var(--twin); stroke-width: 5; }
.trail.ava { translate: -3px -3px; }
.trail.otto { translate: 3px 3px; }

.blip path { fill: var(--twin); stroke: #fff; stroke-width: 2.5; }
.blip text { fill: #fff; }

.marker { opacity: 0.7; transition: opacity 0.3s; }
.marker polyline { stroke: #ffd23f; stroke-width: 2.5; stroke-dasharray: 1 8; }
.marker circle { fill: #ffd23f; stroke: #071a2c; stroke-width: 2; }
.savior { fill: #ffd23f; opacity: 0; transition: opacity 0.3s; }

.current { opacity: 1; }
.current polyline { stroke-width: 5; }
.current .savior { opacity: 0.55; }
.current circle { animation: ping 0.5s ease-out; }

@keyframes ping { from { scale: 4; opacity: 0; } }
