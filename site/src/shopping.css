.caption.meeting { background: #7c2a2e; }
.caption.sold { background: #23663f; }

/* In a low window, the store gives up some width so that it fits under the header. */
.stage { justify-self: center; width: min(100%, max(19rem, (100dvh - 7.6rem) * var(--store-ratio))); }

.wishes {
  margin: 0;
  padding: 0.5rem 0.75rem;
  border-radius: 0.6rem;
  background: var(--cream);
  color: var(--ink);
  font: italic 1.1rem var(--font-heading);
}

.wishes li { display: flex; gap: 0.6rem; align-items: center; }

.tally { display: flex; margin: 0; text-align: center; }
.tally div { flex: 1; }
.tally div + div { border-left: 1px solid var(--line); }
.tally dd { margin: 0; font: 2rem var(--font-heading); }

.notes p { margin-bottom: 0.8rem; font: italic 1.05rem / 1.35 var(--font-heading); }

.steering { display: grid; gap: 1rem; margin-top: auto; }
.tools { display: grid; grid-template-columns: 1fr 1fr; gap: 0.4rem; }
.tools button { padding-inline: 0.4rem; touch-action: manipulation; }

@media (min-width: 761px) and (max-height: 780px), (min-width: 761px) and (max-width: 1240px) {
  .panel { gap: 0.5rem; padding-block: 0.7rem; }
  .wishes { padding-block: 0.15rem; }
  .tally div { display: flex; gap: 0.5rem; align-items: baseline; justify-content: center; }
  .tally dd { font-size: 1.5rem; }
  .notes p { margin-bottom: 0.2rem; font-size: 0.95rem; }
  .steering { --key-height: 2.4rem; gap: 0.5rem; }
}

@media (max-width: 760px) {
  .steering { order: -1; }
}

/* On a phone that's on its side, the store fills the height, with all that steers it at its right. */
@media (orientation: landscape) and (min-width: 640px) and (max-height: 500px) {
  .screen {
    grid-template: "store title tally" auto "store caption caption" minmax(0, 1fr) "store steering steering" auto "wishes steering steering" auto
      / min((100dvh - 5.6rem) * var(--store-ratio), 100vw - 20rem) minmax(0, 1fr) auto;
    gap: 0.3rem 0.5rem;
    height: calc(100dvh - 3.4rem);
  }

  .stage, .panel { display: contents; }
  .stage > :global(.swipes) { grid-area: store; align-self: center; }

  .panel hgroup { grid-area: title; align-self: center; text-align: left; }
  .panel hgroup p, .notes { display: none; }
  .panel h2 { overflow: hidden; font-size: 1.2rem; text-overflow: ellipsis; white-space: pre; }

  .tally { grid-area: tally; }
  .tally div { display: flex; gap: 0.3rem; align-items: baseline; padding-inline: 0.4rem; }
  .tally dd { font-size: 1.2rem; }

  .caption { grid-area: caption; gap: 0.5rem; min-height: 0; padding: 0.3rem 0.6rem; }
  .caption p { font-size: 0.9rem; }

  .wishes { grid-area: wishes; display: flex; gap: 0.6rem; justify-content: center; padding: 0.15rem 0.3rem; font-size: 0.8rem; }
  .wishes li { gap: 0.2rem; margin: 0; line-height: 1; }
  .wishes :global(svg) { flex: none; width: 2.8rem; }

  .steering { grid-area: steering; --key-height: 2.75rem; gap: 0.4rem; }
  .tools { display: flex; gap: 0.25rem; }
  .tools button { flex: auto; gap: 0.2rem; padding-inline: 0.2rem; font-size: 0.8rem; }
}
