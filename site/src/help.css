.legend { margin: 0; padding: 0; color: var(--faint); font-size: 0.78rem; line-height: 1.25; }
.legend li { display: flex; gap: 0.55rem; align-items: center; margin: 0; }
.legend svg { flex: none; width: 1.5rem; }
b { color: var(--twin, var(--cream)); }

.help[open] {
  display: grid;
  gap: 0.9rem;
  width: min(40rem, 94vw);
}

h2 { font-size: 1.8rem; outline: none; }
.reference { display: grid; grid-template-columns: repeat(auto-fit, minmax(15rem, 1fr)); gap: 1rem; }
