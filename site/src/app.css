/* The page is as wide as it can be while the whole store fits in the window's height. */
main {
  /* This is the store's width over its height, as --store-ratio is, but rounded up to leave room. */
  --roomy-store-ratio: 1.57;
  max-width: max(62rem, (100dvh - 12rem) * var(--roomy-store-ratio) + 21rem);
  margin: 0 auto;
  padding: 0 1rem 1rem;
  background: none;
  color: var(--cream);
  outline: none;
}

header {
  display: flex;
  flex-wrap: wrap;
  gap: 0.3rem 0.5rem;
  align-items: center;
  justify-content: space-between;
  padding: 1.1rem 0 1.4rem;
}

h1 { font-size: clamp(1.1rem, 4.9vw, 1.65rem); letter-spacing: 0; }
h1 span { color: var(--twin); font-style: italic; }
h1 .otto { display: inline-block; margin-left: 0.15em; scale: -1 1; opacity: 0.75; }

.extras { display: flex; gap: 0.3rem; }

@media (max-width: 1020px) {
  main { padding-inline: 0.5rem; }
  header { padding: 0.6rem 0 0.2rem; }
}

/* The title gives way, so that the header needs no more rows. */
@media (min-width: 1021px) and (max-width: 1100px), (min-width: 1021px) and (max-height: 660px) {
  h1 { font-size: 1.3rem; }
}

@media (max-width: 520px) {
  h1 { flex: 1; font-size: min(4.4vw, 1.1rem); line-height: 1.1; }
  h1 .otto { display: none; }
  .extras { gap: 0.2rem; }
}

@media (orientation: landscape) and (min-width: 640px) and (max-height: 500px) {
  main { padding-bottom: 0.4rem; }
  header { flex-wrap: nowrap; height: 3rem; padding: 0; }
  h1 { font-size: 1rem; line-height: 1.1; }
  h1 .otto { display: none; }
}
