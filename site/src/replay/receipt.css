/* The mask tears the paper along its bottom edge. */
.receipt {
  display: grid;
  justify-items: center;
  gap: 0.3rem;
  padding: 0.8rem 1.1rem 1rem;
  background: var(--cream);
  color: var(--ink);
  mask: conic-gradient(from -45deg at bottom, #000 90deg, #0000 0) 50% / 14px 100%;
  animation: print 0.7s steps(7);
}

.receipt h2 { font-size: 1.4rem; }

dl {
  width: 100%;
  margin: 0;
  padding-block: 0.4rem;
  border-block: 1px dashed #0006;
  font: 0.85rem / 1.5 ui-monospace, monospace;
  text-transform: uppercase;
}

dl div { display: flex; justify-content: space-between; }
dt, dd { margin: 0; color: inherit; font: inherit; }
.stars { color: #b9800f; font-size: 1.9rem; line-height: 1.1; }

@keyframes print { from { clip-path: inset(0 0 100%); } to { clip-path: inset(0); } }
