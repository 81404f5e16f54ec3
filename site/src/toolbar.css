footer {
  position: relative;
  grid-area: 3 / 1;
  margin-bottom: 0.6rem;
  display: grid;
  justify-items: center;
  gap: 0.35rem;
  pointer-events: none;
}

p { margin: 0 1rem; text-align: center; color: #b4cbe2; text-shadow: 0 0 4px black, 0 0 8px black; }
.keys { color: #8fe3ff; }
.tray { display: flex; gap: 2px; padding: 4px; pointer-events: auto; }
hr { height: auto; margin: 4px; border: 0; border-left: 1px solid #7dd3fc2b; }
button:is([aria-pressed="true"], [aria-expanded="true"]) { color: #8fe3ff; background: #38bdf82b; }

@media (max-width: 46rem) {
  button { padding-inline: 0.5rem; }
}

@media (max-width: 39rem) {
  button { gap: 3px; padding-inline: 0.3rem; }
}

@media (max-width: 34rem) {
  p { font-size: 0.8rem; line-height: 1.3; }
  button { flex-direction: column; gap: 2px; height: auto; padding: 6px min(9px, 1.5vw); font-size: 0.72rem; }
}

/* In a low window the green light is near the bottom, and the help has to stay below it. */
@media (orientation: landscape) and (max-height: 34rem) {
  footer { margin-bottom: 0.2rem; gap: 2px; }
  p { font-size: 0.78rem; line-height: 1.2; }
  .tray { padding: 2px; }
}
