.swipes { touch-action: pinch-zoom; user-select: none; }

.pad {
  display: grid;
  grid-template-areas: ". up ." "left down right";
  grid-auto-columns: 4.4rem;
  grid-auto-rows: var(--key-height, 3.2rem);
  gap: 0.4rem;
  justify-content: center;
}

.pad button {
  height: 100%;
  gap: 0;
  padding: 0;
  border: 0;
  border-radius: 0.7rem;
  background: var(--cream);
  box-shadow: inset 0 -4px #d3c19c;
  touch-action: manipulation;
}

.pad button:active { translate: 0 2px; box-shadow: none; }
.pad span { display: flex; color: var(--twin); font-size: 1.6rem; }
.pad .otto { font-size: 0.95rem; }
.pad :global(svg) { width: 1em; height: 1em; stroke-width: 3; color: inherit; }
.up { grid-area: up; }
.left { grid-area: left; }
.down { grid-area: down; }
.right { grid-area: right; }
