nav { display: flex; gap: 0.35rem; }

button {
  position: relative;
  flex: none;
  width: 2.15rem;
  height: 2.15rem;
  min-height: 0;
  padding: 0;
  border: 2px solid #e6bf6677;
  border-radius: 50%;
  background: var(--panel);
  font: 600 1rem var(--font-heading);
}

button:hover { border-color: var(--brass); }

button[aria-current="true"] {
  background: #ffe9a8;
  box-shadow: 0 0 14px #ffd76a99;
  color: var(--ink);
}

.stars { position: absolute; top: calc(100% + 3px); color: var(--brass); font-size: 0.65rem; line-height: 1; }

@media (max-width: 1020px) {
  nav { order: 1; width: 100%; justify-content: safe center; padding: 0.3rem 0 1rem; overflow-x: auto; }
}

@media (max-width: 500px) {
  nav { gap: 0.1rem; justify-content: space-between; }
  button { width: 1.75rem; height: 1.75rem; font-size: 0.85rem; }
  .stars { font-size: 0.55rem; }
}

@media (orientation: landscape) and (min-width: 640px) and (max-height: 500px) {
  nav { order: 0; width: auto; gap: 0.2rem; padding: 0.3rem 0.3rem 0.8rem; }
  button { width: 1.75rem; height: 1.75rem; font-size: 0.85rem; }
  .stars { font-size: 0.55rem; }
}
