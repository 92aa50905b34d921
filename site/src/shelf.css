.shelf { display: grid; gap: 0.9rem; justify-items: center; text-align: center; outline: none; }
h2 { font-size: clamp(1.3rem, 4vw, 2rem); }

ul {
  display: grid;
  grid-template-columns: repeat(auto-fill, minmax(min(21rem, 100%), 1fr));
  gap: 0.6rem;
  width: 100%;
  margin: 0;
  padding: 0;
}

li {
  display: grid;
  grid-template-columns: 1fr minmax(0, 1fr);
  gap: 0.6rem 0.8rem;
  align-items: center;
  margin: 0;
  padding: 0.6rem;
  border-radius: 0.8rem;
  background: var(--panel);
  text-align: left;
}

.plan { border-radius: 0.5rem; background: #071a2c; }
.facts { display: grid; gap: 0.3rem; }
h3 { font: 600 1.2rem / 1.2 var(--font-heading); overflow-wrap: anywhere; white-space: pre-wrap; }
.stars { color: var(--brass); font-size: 1.4rem; line-height: 1; }

.actions { display: flex; grid-column: 1 / -1; gap: 0.3rem; align-self: end; }
.actions button { flex: auto; gap: 0.25rem; min-height: 2.75rem; padding-inline: 0.2rem; }
