.caption.meeting { background: #7c2a2e; }
.caption.sold { background: #23663f; }

.wishes {
  margin: 0;
  padding: 0.5rem 0.75rem;
  border-radius: 0.6rem;
  background: var(--cream);
  color: var(--ink);
  font: italic 1.1rem var(--font-heading);
}

.wishes li { display: flex; gap: 0.6rem; align-items: center; }

.tally { display: flex; margin: 0; text-align: center; }
.tally div { flex: 1; }
.tally div + div { border-left: 1px solid var(--line); }
.tally dd { margin: 0; font: 2rem var(--font-heading); }

.notes p { margin-bottom: 0.8rem; font: italic 1.05rem / 1.35 var(--font-heading); }

.steering { display: grid; gap: 1rem; margin-top: auto; }
.tools { display: grid; grid-template-columns: 1fr 1fr; gap: 0.4rem; }
.tools button { padding-inline: 0.4rem; touch-action: manipulation; }

@media (min-width: 761px) and (max-height: 780px), (min-width: 761px) and (max-width: 1240px) {
  .panel { gap: 0.5rem; padding-block: 0.7rem; }
  .wishes { padding-block: 0.15rem; }
  .tally div { display: flex; gap: 0.5rem; align-items: baseline; justify-content: center; }
  .tally dd { font-size: 1.5rem; }
  .notes p { margin-bottom: 0.2rem; font-size: 0.95rem; }
  .steering { --key-height: 2.4rem; gap: 0.5rem; }
}

@media (max-width: 760px) {
  .steering { order: -1; }
}
