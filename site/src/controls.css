.swipes { touch-action: pinch-zoom; user-select: none; }

.pad {
  display: grid;
  grid-template: ". up ." 3.2rem "left down right" 3.2rem / 4.4rem 4.4rem 4.4rem;
  gap: 0.4rem;
  justify-content: center;
}

.pad button {
  height: 100%;
  gap: 0;
  padding: 0;
  border: 0;
  border-radius: 0.7rem;
  background: var(--cream);
  box-shadow: inset 0 -4px #d3c19c;
  touch-action: manipulation;
}

.pad button:active { translate: 0 2px; box-shadow: none; }
.pad span { display: flex; color: var(--twin); font-size: 1.6rem; }
.pad .otto { font-size: 0.95rem; }
.pad :global(svg) { width: 1em; height: 1em; stroke-width: 3; color: inherit; }
.up { grid-area: up; }
.left { grid-area: left; }
.down { grid-area: down; }
.right { grid-area: right; }
