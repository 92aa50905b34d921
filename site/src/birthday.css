.birthday { display: grid; gap: 0.9rem; text-align: center; }
.room { display: grid; overflow: hidden; border-radius: 0.8rem; }
h2 { font-size: clamp(1.3rem, 4vw, 2rem); }
hgroup p { max-width: none; }

.tapes { display: grid; grid-template-columns: repeat(6, 1fr); gap: 0.5rem; }

.tapes button {
  display: grid;
  grid-template-columns: minmax(0, 1fr);
  gap: 0;
  padding: 0.3rem;
  border: 1px solid var(--line);
  border-radius: 0.6rem;
  background: #071a2c;
  text-align: center;
}

.tapes button:hover { border-color: var(--brass); }
small { color: var(--faint); }
.recorded small { color: var(--brass); }

.blank {
  display: grid;
  place-content: center;
  aspect-ratio: 8 / 5;
  background: repeating-linear-gradient(#fff1 0 2px, #0000 2px 5px);
  color: var(--faint);
}

@media (max-width: 1020px) { .tapes { grid-template-columns: repeat(4, 1fr); } }
@media (max-width: 600px) { .tapes { grid-template-columns: 1fr 1fr; } }
