.bench { padding: 0.8rem; border-radius: 0.8rem; background: var(--panel); }
.caption.playable { background: #23663f; }
.caption bdi { display: inline-block; max-width: 14em; overflow: hidden; text-overflow: ellipsis; vertical-align: bottom; white-space: nowrap; }

.panel { gap: 0.8rem; }
.panel h2 { font-size: 1.6rem; text-align: center; }

fieldset { display: block; min-width: 0; margin: 0; padding: 0; border: 0; }
legend { margin-bottom: 0.3rem; padding: 0; }
.brushes { display: grid; grid-template-columns: repeat(auto-fill, minmax(2.75rem, 1fr)); gap: 0.3rem; }

.brushes label {
  position: relative;
  display: block;
  aspect-ratio: 1;
  padding: 0.2rem;
  border-radius: 0.45rem;
  background: #f6ecd9;
}

/* Each radio button covers its picture, and is drawn as a frame. */
.brushes input {
  position: absolute;
  inset: 0;
  width: 100%;
  height: 100%;
  margin: 0;
  border: 0;
  border-radius: inherit;
  background: none;
  box-shadow: none;
  appearance: none;
  cursor: pointer;
}

.brushes input::before, .brushes input::after { content: none; }
.brushes input:checked { box-shadow: inset 0 0 0 2px var(--ink), 0 0 0 3px #ffd23f; }

.tools { display: flex; gap: 0.4rem; }
.tools > :global(button) { flex: auto; padding-inline: 0.4rem; }

/* The card's name is inside its button, since a phone has no room for another row. */
.onward { flex-wrap: wrap; }

.onward .update {
  display: grid;
  flex: 20 1 8rem;
  grid-template-columns: minmax(0, 1fr);
  gap: 0;
  align-content: center;
  min-width: 0;
  padding-block: 0.15rem;
  line-height: 1.25;
}

.update small { overflow: hidden; color: var(--brass); font-size: 0.75rem; text-overflow: ellipsis; white-space: nowrap; }

.mirror { display: flex; flex: auto; gap: 0.35rem; align-items: center; }
.name { display: flex; gap: 0.6rem; align-items: center; }
.name input { flex: 1; min-width: 0; font-size: 1rem; }
#board-help { color: var(--faint); font-size: 0.8rem; }

@media (max-width: 760px) {
  .bench { padding: 0; }
  .caption { min-height: 3.8rem; padding-block: 0.3rem; }
  .panel { gap: 0.5rem; padding: 0.6rem; }
  #board-help { font-size: 0.7rem; }
  .panel h2 { position: absolute; clip-path: inset(50%); }
  .tools > :global(button), .mirror, .name input { min-height: 2.75rem; }
}

@media (orientation: landscape) and (min-width: 640px) and (max-height: 500px) {
  .screen { grid-template-columns: min((100dvh - 6.4rem) * 13 / 8, 100vw - 20rem) minmax(0, 1fr); gap: 0.5rem; }
  .stage { position: sticky; top: 0.3rem; align-self: start; gap: 0.3rem; }
  .bench { padding: 0; }
  .caption { min-height: 2.7rem; padding: 0.1rem 0.6rem; }
  .caption p { font-size: 0.9rem; }
  .panel h2 { position: absolute; clip-path: inset(50%); }
}
