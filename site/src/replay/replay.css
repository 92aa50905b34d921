/* In a low window, the monitor gives up some width so that it fits under the header. */
.stage { grid-template-columns: minmax(0, 1fr); justify-self: center; width: min(100%, max(19rem, (100dvh - 9.6rem) * var(--monitor-ratio))); }

.monitor {
  position: relative;
  overflow: hidden;
  padding: 0.5rem 2.4% 0.3rem;
  border-radius: 0.8rem;
  background: #071a2c;
  animation: switch-on 0.45s ease-out;
}

.monitor::after {
  content: "";
  position: absolute;
  inset: 0;
  background: repeating-linear-gradient(#0000 0 3px, #0001 3px 4px);
  box-shadow: inset 0 0 4rem #0008;
  pointer-events: none;
}

.monitor p {
  display: flex;
  gap: 1em;
  justify-content: space-between;
  padding-inline: 1.2%;
  color: #a8cbe4;
  font: 0.8rem / 1.4 ui-monospace, monospace;
  text-transform: uppercase;
  white-space: nowrap;
}

.recording { overflow: hidden; text-overflow: ellipsis; }
.recording::before { content: "● "; color: #ff5a4d; }

.transport { flex: none; width: 6.5rem; }
input { flex: 1; min-width: 0; accent-color: var(--brass); }

/* A long list scrolls, and doesn't make the panel taller than the monitor. */
.incidents { flex: 1 1 0; min-height: 7rem; overflow-y: auto; }
.incidents p { margin-top: 0.4rem; color: var(--faint); }
ol { margin: 0.4rem 0 0; padding: 0; list-style: none; }
li { margin: 0; }

li button {
  display: flex;
  gap: 0.45rem;
  align-items: center;
  width: 100%;
  padding: 0.3rem 0.25rem;
  border-radius: 0.4rem;
  background: none;
  font-size: 0.85rem;
  outline-offset: -2px;
}

li button:hover { background: #fff1; }
li button[aria-current="true"] { background: #ffd23f2b; }
li small { margin-left: auto; color: var(--faint); font-size: 0.72rem; white-space: nowrap; }

li b {
  flex: none;
  width: 1.35rem;
  border-radius: 50%;
  background: #ffd23f;
  color: var(--ink);
  line-height: 1.35rem;
  text-align: center;
}

.onward { display: grid; grid-auto-flow: column; gap: 0.4rem; }

@keyframes switch-on { from { scale: 1 0.02; filter: brightness(3); } }

@media (max-width: 760px) {
  .incidents { flex: none; min-height: 0; }
  .onward { order: -1; }
}

/* On a phone that's on its side, the monitor stays in sight, and the rest scrolls at its right. */
@media (orientation: landscape) and (min-width: 640px) and (max-height: 500px) {
  .screen {
    grid-template: "monitor transport" auto "monitor panel" 1fr
      / min((100dvh - 5.4rem) * var(--monitor-ratio), 100vw - 17rem) minmax(0, 1fr);
    gap: 0.3rem 0.5rem;
  }

  .stage { display: contents; }
  .monitor { grid-area: monitor; position: sticky; top: 0.3rem; align-self: start; }
  .caption { grid-area: transport; gap: 0.5rem; min-height: 0; padding: 0.3rem 0.6rem; }
  .panel { grid-area: panel; gap: 0.6rem; padding: 0.6rem; }
  .incidents { flex: none; min-height: 0; }
  .onward { order: -1; }
}
