.board {
  position: relative;
  background: #f6ecd9;
  cursor: crosshair;
  outline-offset: 3px;
  touch-action: none;
  user-select: none;
}

/* This is the mirror, down the middle column. */
.board::after {
  content: "";
  position: absolute;
  inset: 0 auto 0 calc(50% - 1px);
  border-left: 2px dashed #b93fe066;
  pointer-events: none;
}

[role="row"] { display: grid; grid-template-columns: repeat(13, minmax(0, 1fr)); }
[role="gridcell"] { position: relative; aspect-ratio: 1; }
.dark-square { background: #e9dabf; }

[role="gridcell"]::before, [role="gridcell"]::after { content: ""; position: absolute; inset: 0; }
.endless::before { border: 3px solid #e0182d; border-radius: 20%; background: #e0182d44; }
.board:focus-visible .cursor::after { box-shadow: inset 0 0 0 3px var(--ink), inset 0 0 0 5px #fff; }

@media (hover: hover) {
  [role="gridcell"]:hover::after { background: #ffd23f44; }
}
