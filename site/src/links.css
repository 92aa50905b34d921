.by-hand[open] { display: grid; gap: 0.8rem; }
textarea { font: 1rem ui-monospace, monospace; word-break: break-all; }
