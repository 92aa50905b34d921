@import "stet/look";

@palette { color: #e6bf66 }

:root {
  --font-heading: "Iowan Old Style", "Palatino Linotype", Palatino, Georgia, "Liberation Serif", serif;
  --brass: #e6bf66;
  --cream: #fbf3e2;
  --ink: #10292e;
  --faint: #a9c3c1;
  --line: #ffffff24;
  --panel: #0b2226;
}

body {
  min-height: 100dvh;
  background: radial-gradient(120% 90% at 50% 0, #1c4a4e, #0f2c31) #0f2c31;
  color: var(--cream);
}

.ava { --twin: #f2624f; }
.otto { --twin: #4396f0; }

@media (prefers-reduced-motion: reduce) {
  * { animation: none !important; }
}
