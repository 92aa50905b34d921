dialog[open] { display: grid; gap: 0.8rem; background: #143a3f; color: var(--cream); }
textarea { font: 1rem ui-monospace, monospace; word-break: break-all; }
