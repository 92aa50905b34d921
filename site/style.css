@import "stet/look";

@palette { color: #e6bf66 }

:root {
  --font-heading: "Iowan Old Style", "Palatino Linotype", Palatino, Georgia, "Liberation Serif", serif;
  --brass: #e6bf66;
  --cream: #fbf3e2;
  --ink: #10292e;
  --faint: #a9c3c1;
  --line: #ffffff24;
  --panel: #0b2226;

  /* These are widths over heights, for fitting a picture to the window's height. */
  /* The store's picture is 856 by 546 (scene.stet). It's rounded down, so that the picture fits. */
  --store-ratio: 1.567;
  /* The monitor's picture is 800 by 500 (overhead.stet), and it's padded by 2.4% at each side. */
  --monitor-ratio: 1.68;
}

body {
  min-height: 100dvh;
  background: radial-gradient(120% 90% at 50% 0, #1c4a4e, #0f2c31) #0f2c31;
  color: var(--cream);
}

h1, h2, h3, p { margin: 0; }
h2 { font-family: var(--font-heading); }

.ava { --twin: #f2624f; }
.otto { --twin: #4396f0; }

button { border-color: var(--line); background: #ffffff12; color: inherit; }
button:enabled:hover { border-color: var(--brass); }
button.primary, button[aria-pressed="true"], button.icon[aria-current="true"] { background: var(--brass); color: var(--ink); }
button[role="menuitem"] { background: none; }
button[role="menuitem"]:focus { background: #ffffff24; }
button.danger { background: #a83238; }
button svg { color: inherit; }

dialog { background: #143a3f; color: var(--cream); overflow-wrap: anywhere; }

/* A screen has a picture with a caption under it, and a panel beside them. */
.screen { display: grid; grid-template-columns: minmax(0, 1fr) 18rem; gap: 1rem; }
.stage { display: grid; grid-template-rows: auto 1fr; gap: 0.75rem; }

.caption, .panel { display: flex; gap: 1rem; border-radius: 0.8rem; background: var(--panel); }
.caption { align-items: center; min-height: 4.6rem; padding: 0.6rem 1.2rem; }
.caption p { flex: 1; font: 1.2rem / 1.3 var(--font-heading); }
.panel { flex-direction: column; padding: 1.1rem; }
.panel hgroup { text-align: center; }
.panel h2 { font-size: 1.9rem; overflow-wrap: anywhere; white-space: pre-wrap; }

.eyebrow {
  color: var(--brass);
  font-size: 0.75rem;
  letter-spacing: 0.16em;
  text-transform: uppercase;
}

@media (max-width: 760px) {
  .screen { grid-template-columns: minmax(0, 1fr); gap: 0.5rem; }
  .stage { gap: 0.5rem; }
  .caption { min-height: 5.4rem; padding-inline: 0.8rem; }
  .caption p { font-size: 1rem; }
}

@media (prefers-reduced-motion: reduce) {
  * { animation: none !important; }
}

/* This keeps a message off the pad. */
@media (orientation: landscape) and (min-width: 640px) and (max-height: 500px) {
  .toasts { --toasts-inset: auto auto 0.5rem 0.5rem; }
}
