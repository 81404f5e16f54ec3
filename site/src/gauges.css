header {
  position: relative;
  grid-area: 1 / 1;
  margin: 0.6rem 0.6rem 0;
  display: flex;
  flex-wrap: wrap;
  align-items: start;
  justify-content: space-between;
  gap: 0.3rem;
  pointer-events: none;
}

h1 {
  margin: 0 0.5rem;
  font: italic 400 1.7rem/1.3 Georgia, serif;
  color: #c9ecff;
  text-shadow: 0 0 14px #1d8fff, 0 0 4px black;
}

.gauges {
  display: flex;
  gap: 0.3rem 1.5rem;
  padding: 0.45rem 0.9rem;
  font-size: 0.85rem;
  font-variant-numeric: tabular-nums;
  white-space: nowrap;
  color: #91a7bf;
}

p, ul, li { margin: 0; padding: 0; }
p { white-space: normal; }
p span { white-space: nowrap; }
ul { display: grid; grid-template-columns: repeat(3, 1fr); list-style: none; }
li, strong, .tides p { font-weight: 400; color: #d9e8f6; }
li::before { content: "● "; color: var(--tint); }

.population { display: grid; align-items: center; gap: 0.3rem; min-width: 28rem; }
.tides { display: grid; grid-template-columns: auto 1fr; align-items: center; gap: 0 0.5rem; min-width: 10.5rem; }
.tides p { grid-column: span 2; }

/* It keeps its line between blooms, or the log's buttons would jump when one came. */
.news { width: 100%; min-height: 1lh; padding: 0 0.5rem; text-align: end; color: #8eeaff; text-shadow: 0 0 4px black, 0 0 8px black; }

.bar { display: flex; height: 5px; overflow: hidden; border-radius: 3px; background: #ffffff17; }
.bar div { background: var(--tint); transition: width 0.25s linear; }
.ready { --tint: #2b66c9; }
.flashing { --tint: #8eeaff; }
.resting { --tint: #b5567c; }
.sea, .bay { --tint: #5d8ea3; }

@media (max-width: 44rem) {
  h1 { font-size: 1.2rem; }
  .gauges { flex-direction: column; width: 100%; font-size: 0.72rem; }
  .population { min-width: 0; }
  .tides { grid-template-columns: var(--reading-width, 9rem) auto 1fr auto 1fr; }
  .tides p { grid-column: auto; }
}

/* In a low window the red light is near the top, and the gauges and the news have to end above it. */
@media (orientation: landscape) and (max-height: 34rem) {
  header { margin: 0.2rem 0.4rem 0; justify-content: end; gap: 0.15rem; }
  h1 { display: none; }
  .gauges { gap: 1px 1rem; padding: 0.15rem 0.7rem; font-size: 0.72rem; line-height: 1.2; }
  .population { gap: 2px; min-width: min(28rem, 55vw); }
  .tides { --reading-width: minmax(9rem, max-content); }
  .news { font-size: 0.78rem; line-height: 1.2; }
}
